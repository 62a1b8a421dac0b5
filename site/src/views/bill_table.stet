// The body of a bill: its lines in sections, with a column for each of the two totals.
import icons { Icon }
import extra/data_table
import ../rules/bill { Balance, Bill }
import ../rules/section { Section, running_total }
import ../rules/weighing { Weighing }
import ../wording/figures
import ../wording/lines { Line, lines_of }

fn figure_column(field: Str, label: Str, class: HtmlName) -> data_table.Column {
  data_table.column(field, label, sortable: false, numeric: true, cell_class: class)
}

pub view BillTable(bill: Bill, is_open: Bool, on.add: Section, on.pick: Text) {
  live columns = [
    data_table.column("title", "Particulars", sortable: false, cell_class: "wrap"),
    figure_column("gross", "Gross g", "weight"),
    figure_column("stones", "Stones g", "weight"),
    figure_column("net", "Net g", "weight"),
    figure_column("purity", "Purity", "weight"),
    figure_column("gold", "Fine gold", "gold"),
    figure_column("rupees", "Rupees", "money"),
  ]
  live table = data_table.table(lines_of(bill), line => line.id, @columns)

  <data_table.Table table={@table} label="The bill" cards={false} class="bill-table">
    view body() {
      <TotalRow label="Opening balance" total={bill.opening}/>
      for section in Section.all {
        <HeadingRow section={section} is_open={is_open} on.add={on.add(section)}/>
        if not @table.records.any(line => line.section == section) { <EmptyRow section={section}/> }
        // A bill isn't in pages, so this goes through all the records and not just the table's
        // page.
        for position, record in @table.records key record.id {
          if record.section != section { continue }
          row = @table.row_at(position) else continue
          <data_table.TableRow
            table={@table}
            index={position}
            row={row}
            class="line"
            data-section={section}
          >
            view cell(line, field) {
              match field {
                "title" => <Particulars line={line} is_open={is_open} on.pick={on.pick(line.id)}/>
                else => <span>{@table.cell_text(line, field)}</span>
              }
            }
          </data_table.TableRow>
        }
        <WeightsRow section={section} total={Weighing(bill, section)}/>
        <TotalRow
          label={if section is :payments { "Closing balance" } else { "Running total" }}
          total={running_total(bill, section)}
        />
      }
    }
  </data_table.Table>
}

view Particulars(line: Line, is_open: Bool, on.pick) {
  if is_open {
    <button class="plain title" aria-label="Change {line.title}" on.click={on.pick()}>
      {line.title}<Icon name={icons.pencil} class="pencil screen-only"/>
    </button>
  } else {
    <span class="title">{line.title}</span>
  }
  if not line.gross.is_empty() {
    <small class="weighing">"{line.gross} g gross, {line.net} g net at {line.purity}"</small>
  }
  for i, working in line.gold_workings + line.workings key i {
    <small class="working">{working}</small>
  }
}

view HeadingRow(section: Section, is_open: Bool, on.add) {
  <tr class="section-start">
    <th scope="row">
      <div>
        <h2>{section.title}</h2>
        if is_open {
          <button class="small screen-only" on.click={on.add()}>
            <Icon name={icons.plus}/>{section.add_label}
          </button>
        }
      </div>
    </th>
    <Gap/>
    <td class="gold"></td>
    <td class="money"></td>
  </tr>
}

table when_empty(section: Section) -> Str {
  :ornaments   => "No ornaments taken."
  :old_gold    => "No old gold or bullion handed in."
  :conversions => "No rate fixed for any of the gold."
  :payments    => "No money paid."
}

view EmptyRow(section: Section) {
  <tr>
    <td class="nothing muted">{when_empty(section)}</td>
    <Gap/>
    <td class="gold"></td>
    <td class="money"></td>
  </tr>
}

// A section that has no pieces has no such row.
view WeightsRow(section: Section, total: Weighing) {
  if total.gross > 0 {
    <tr class="weights">
      <th scope="row">
        "Total weight"
        <small class="weighing">
          "{total.gross} g gross, {total.stones} g of stones, {total.net} g net"
        </small>
        if total.allowance > 0 {
          name = if section is :ornaments { "wastage" } else { "melting loss" }
          <small class="allowance">"Total {name} {figures.grams(total.allowance)}"</small>
        }
      </th>
      <td class="weight">"{total.gross}"</td>
      <td class="weight">"{total.stones}"</td>
      <td class="weight">"{total.net}"</td>
      <td class="weight"></td>
      <td class="gold"></td>
      <td class="money"></td>
    </tr>
  }
}

view TotalRow(label: Str, total: Balance) {
  <tr class="total">
    <th scope="row">{label}</th>
    <Gap/>
    <td class="gold">{figures.grams(total.gold)}</td>
    <td class="money">{figures.rupees(total.rupees)}</td>
  </tr>
}

// Spans the four columns of weights, and is hidden along with them on a narrow screen.
view Gap() { <td class="weight" colspan="4"></td> }
