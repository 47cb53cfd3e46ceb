// The two policies' coverages, side by side with their counterparts.
import ../desk
import ../rules/money { signed }
import ../rules/pairing { Group, pair, total_limit }
import ./plain_table { PlainTable, figures, words }
import ./term_summary { TermSummaries }

pub view Coverages() {
  live groups = pair(desk.sides, desk.items)
  live columns = [
    words("expiring", "Expiring"),
    words("pairing", "What happened"),
    words("renewal", "Renewal"),
    figures("limits", "Change in limits"),
  ]

  <PlainTable
    label="Coverages"
    class="coverages"
    size={@groups.size}
    columns={@columns}
    cards={true}
    empty="Neither policy has a coverage yet."
  >
    view cell(row, field) { <Cell group={@groups[row]} field={field}/> }
  </PlainTable>
}

view Cell(group: Group, field: Str) {
  match field {
    "expiring" => <TermSummaries terms={group.expiring} empty="Not in the expiring policy"/>
    "renewal" => <TermSummaries terms={group.renewal} empty="Not in the renewal"/>
    "pairing" => {
      pairing = group.pairing()
      <span
        class="badge"
        class.danger={pairing is :removed | :lowered}
        class.success={pairing is :added | :raised}
        class.primary={pairing is :merged | :split | :regrouped | :rescoped}
      >
        {pairing.label}
      </span>
    }
    else => <span class="figure">
      {signed(total_limit(group.renewal) - total_limit(group.expiring))}
    </span>
  }
}
