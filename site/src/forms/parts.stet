// The parts that every form is made of.
import router
import widgets/dialog
import ../entry/typed { Field, Problem }
import ../rules/units { Fineness }
import ../state/calendar

// A click outside doesn't close it, since that would lose a half-filled form. `problem` is cleared
// as soon as anything is typed. `buttons` come after the main one, so that Enter presses that.
// `is_filled_in` says that the form has work in it that wasn't typed.
pub view FormDialog(
  title: Str,
  save_label: Str,
  edit problem: Problem?,
  is_filled_in: Bool = false,
  on.save,
  on.close,
  children: view(),
  buttons: view(),
) {
  var has_typing = false

  // On a new day, the price behind the form lapses as it opens.
  task check_the_day { calendar.catch_up() }

  task keep_typing {
    run while @has_typing or is_filled_in

    await router.ask_before_leaving("Leave without saving this form?")
  }

  <dialog.AlertDialog aria-label={title} class="form-dialog" on.close={on.close()}>
    <form
      autocomplete="off"
      on.submit={on.save()}
      on.input={(@problem, @has_typing) = (none, true)}
    >
      <h2>{title}</h2>
      children()
      if @problem is some(problem) and problem.field is none {
        <p class="alert danger" role="alert">{problem.message}</p>
      }
      <div class="buttons">
        <button class="primary">{save_label}</button>
        buttons()
        <button type="button" class="ghost cancel" on.click={on.close()}>"Cancel"</button>
      </div>
    </form>
  </dialog.AlertDialog>
}

pub fn is_at_fault(field: Field, problem: Problem?) -> Bool {
  problem is some(found) and found.field == field
}

// A field for a number, with its unit. It takes the focus when the form's problem is its own.
pub view NumberField(
  label: Str,
  edit text: Text,
  field: Field,
  problem: Problem?,
  before: Str = "",
  after: Str = "",
  children: view(),
) {
  live is_wrong = is_at_fault(field, problem)

  <div class="field">
    <label>
      {label}
      <span class="input">
        if not before.is_empty() { <span aria-hidden="true">{before}</span> }
        <input
          aria-label={label}
          aria-invalid={@is_wrong}
          inputmode="decimal"
          autofocus={@is_wrong}
          value={edit @text}
        />
        if not after.is_empty() { <span aria-hidden="true">{after}</span> }
        children()
      </span>
    </label>
    <Complaint field={field} problem={problem}/>
  </div>
}

pub view FinenessOptions() {
  for fineness in Fineness.all {
    <option value={fineness.name}>"for {fineness.label}"</option>
  }
}

pub view Complaint(field: Field, problem: Problem?) {
  if problem is some(found) and is_at_fault(field, found) {
    <small class="danger" role="alert">{found.message}</small>
  }
}

// Shows what the form would do to each total, as it's typed.
pub view Preview(gold: view(), money: view()) {
  <div class="preview">
    <dl class="figures gold">gold()</dl>
    <dl class="figures money">money()</dl>
  </div>
}
