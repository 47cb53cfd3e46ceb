// The options that the insurer has priced, all in one place.
import icons { Icon }
import ../desk
import ../rules/endorsement_entry { EndorsementEntry }
import ../rules/money { dollars }
import ./endorsement_form { EndorsementEditor }
import ./plain_table { PlainTable, figures, words }
import ./term_summary { Amendments }

pub view Options() {
  var editing: EndorsementEntry? = none
  live options = desk.comparison.options
  live columns = [
    words("name", "Option"), words("terms", "What it does"), figures("price", "Price"),
    figures("chosen", "Chosen"),
  ]

  <section class="block">
    <h2>"Priced options"</h2>
    <p class="lead">
      "Endorsements that the insurer will add to the renewal. Of two that replace the same term or add the same coverage, one can be chosen."
    </p>
    <div class="sheet client-sheet">
      <PlainTable
        label="Priced options"
        class="options"
        size={@options.size}
        columns={@columns}
        cards={true}
        empty="None have been priced yet."
      >
        view cell(row, field) {
          option = @options[row]
          name = option.endorsement.name
          match field {
            "name" => <button
              class="link"
              aria-label="Edit option {name}"
              on.click={
                @editing = EndorsementEntry.of(option.endorsement, price: dollars(option.price))
              }
            >
              {name}
            </button>
            "terms" => <Amendments endorsement={option.endorsement} side={:renewal}/>
            "price" => "{dollars(option.price)}"
            else => <input
              type="checkbox"
              aria-label="Choose {name}"
              checked={option.is_chosen}
              on.change={desk.choose(option.id(), checked)}
            />
          }
        }
      </PlainTable>
      <div>
        <button on.click={@editing = EndorsementEntry { id: desk.new_id() }}>
          <Icon name={icons.plus}/>"Add an option"
        </button>
      </div>
    </div>
  </section>
  if @editing is some(start) {
    <EndorsementEditor key={start.id} place={:options} start={start} on.close={@editing = none}/>
  }
}
