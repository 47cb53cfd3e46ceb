// The client's name, and the items that they could lose.
import icons { Icon }
import ../desk
import ../rules/edits { put_item, remove_item }
import ../rules/entry { ItemEntry }
import ../rules/money { dollars }
import ../rules/wording { peril_names }
import ./form_parts { Editor, PerilToggles, WordsField }
import ./plain_table { PlainTable, figures, words }

pub view Client() {
  var editing: ItemEntry? = none
  live columns = [
    words("name", "Item"), words("perils", "Can be lost to"), figures("value", "Full value"),
  ]

  <section class="block">
    <h2>"What the client could lose"</h2>
    <p class="lead">
      "Sample losses are built from these items, and both policies' terms refer to them."
    </p>
    <div class="sheet client-sheet">
      <label>"Client" <WordsField which={:client} label="Client"/></label>
      <PlainTable
        label="Items"
        class="items"
        size={desk.items.size}
        columns={@columns}
        empty="Start with what's insured, such as a building, its contents or a year's income."
      >
        view cell(row, field) {
          item = desk.items[row]
          match field {
            "name" => <button
              class="link"
              aria-label="Edit item {item.name}"
              on.click={@editing = ItemEntry.of(item)}
            >
              {item.name}
            </button>
            "perils" => "{peril_names(item.perils)}"
            else => {
              "{dollars(item.value)}"
              if item.depreciation > 0 {
                " " <small class="reason">"{item.depreciation}% depreciation"</small>
              }
            }
          }
        }
      </PlainTable>
      <div>
        <button on.click={@editing = ItemEntry { id: desk.new_id() }}>
          <Icon name={icons.plus}/>"Add an item"
        </button>
      </div>
    </div>
  </section>
  if @editing is some(start) {
    <ItemEditor key={start.id} start={start} on.close={@editing = none}/>
  }
}

view ItemEditor(start: ItemEntry, on.close) {
  var entry = start
  var problem: Text? = none
  live is_saved = desk.items.any(item => item.id == start.id)

  fn save() {
    item = @entry.read(desk.items) catch mistake {
      @problem = mistake.message
      return
    }

    desk.update(it => put_item(edit it, item))
    on.close()
  }

  fn delete() {
    id = start.id
    desk.update(it => remove_item(edit it, id)) catch mistake {
      @problem = mistake.message
      return
    }

    on.close()
  }

  <Editor
    title={if @is_saved { "Edit item" } else { "New item" }}
    problem={@problem}
    can_delete={@is_saved}
    on.save={save()}
    on.delete={delete()}
    on.close={on.close()}
  >
    <div class="fields">
      <label>"Name" <input autofocus placeholder="Building" value={edit @entry.name}/></label>
      <label>
        "Full value"
        <input aria-label="Full value" placeholder="1.5m" value={edit @entry.value}/>
        <small>"For income, enter a year's worth."</small>
      </label>
      <label>
        "Depreciation"
        <input
          aria-label="Depreciation"
          inputmode="numeric"
          placeholder="0%"
          value={edit @entry.depreciation}
        />
        <small>"A percentage, for cash value."</small>
      </label>
    </div>
    <PerilToggles legend="Can be lost to" perils={edit @entry.perils}/>
  </Editor>
}
