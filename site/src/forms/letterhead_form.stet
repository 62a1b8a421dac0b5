import ../entry/typed { Problem }
import ../state/shop { Letterhead }
import ./parts { FormDialog }

pub view LetterheadForm(on.close) {
  var seen = shop.letterhead
  var entry = shop.letterhead
  var problem: Problem? = none

  fn save() {
    wanted = Letterhead { name: @entry.name.trim(), address: @entry.address.trim() }
    shop.set_letterhead(wanted, @seen) catch refusal {
      @problem = refusal
      return
    }

    on.close()
  }

  <FormDialog
    title="Letterhead"
    save_label="Save"
    problem={edit @problem}
    on.save={save()}
    on.close={on.close()}
  >
    <p class="muted">"This is printed at the top of every bill."</p>
    <label>"Shop's name" <input value={edit @entry.name}/></label>
    <label>"Address and phone" <input value={edit @entry.address}/></label>
  </FormDialog>
}
