// The form for an endorsement, which also serves for a priced option.
import icons { Icon }
import text_search
import widgets/combobox
import widgets/menus
import ../desk
import ../rules/edits { Place, put_endorsement, remove_endorsement }
import ../rules/endorsement_entry { EndorsementEntry }
import ../rules/term_entry { Kind, TermEntry }
import ../rules/terms { Id, Term }
import ../rules/wording { rule_text }
import ./form_parts { Editor }
import ./term_form { TermFields }

pub view EndorsementEditor(place: Place, start: EndorsementEntry, on.close) {
  var entry = start
  var problem: Text? = none
  live is_saved = place.has(desk.comparison, start.id)
  live deletable = place.deletable(desk.comparison, start.id)
  live title = match place {
    :policy(side) => "{side.label}: {if @is_saved { "edit" } else { "new" }} endorsement"
    :options => if @is_saved { "Edit priced option" } else { "New priced option" }
  }

  fn save() {
    (to, typed) = (place, @entry)
    desk.update(it => put_endorsement(edit it, to, typed)) catch mistake {
      @problem = mistake.message
      return
    }

    on.close()
  }

  fn delete() {
    (from, id) = (place, start.id)
    desk.update(it => remove_endorsement(edit it, from, id))
    on.close()
  }

  <Editor
    title={@title}
    problem={@problem}
    can_delete={@is_saved}
    on.save={save()}
    on.delete={delete()}
    on.close={on.close()}
  >
    <div class="fields">
      <label>"Title" <input value={edit @entry.name}/></label>
      if place == :options {
        <label>"Price for the year" <input value={edit @entry.price}/></label>
      }
    </div>
    <DeletedTerms terms={@deletable} ids={edit @entry.deletes}/>
    for at, added in @entry.adds {
      <div class="added" role="group" aria-label="Added {added.kind.label}">
        <div class="heading">
          <h3>"Adds this {added.kind.label}"</h3>
          <button
            type="button"
            class="ghost small"
            on.click={@entry.adds.retain(it => it.id != added.id)}
          >
            "Remove"
          </button>
        </div>
        <TermFields entry={edit @entry.adds[at]}/>
      </div>
    }
    <TermMenus
      terms={@deletable.filter(term => not @entry.deletes.has(term.id))}
      entry={edit @entry}
    />
  </Editor>
}

view DeletedTerms(terms: [Term], edit ids: List<Id>) {
  var search = ""

  <div class="deleted-terms">
    <label for="deleted-terms">"Deletes these terms"</label>
    <combobox.MultiSelect
      id="deleted-terms"
      chosen={terms.filter(term => @ids.has(term.id)).map(as_option)}
      options={terms.filter(term => text_search.contains(term.name, @search)).map(as_option)}
      no_options="No term has that name."
      on.search={@search = value}
      on.change={@ids = value.filter_map(option => option.value.to_int())}
    />
  </div>
}

fn as_option(term: Term) -> combobox.Option {
  combobox.Option { value: "{term.id}", label: label_of(term) }
}

fn label_of(term: Term) -> Text {
  if term.rule is :exclusion | :cash_value {
    term.name
  } else {
    "{term.name} ({rule_text(term.rule)})"
  }
}

view TermMenus(terms: [Term], edit entry: EndorsementEntry) {
  <div class="row">
    <menus.Menu>
      view label() { <Icon name={icons.plus}/>"Add a term" }
      for kind in Kind.all {
        <menus.MenuItem on.click={@entry.adds.push(TermEntry { id: desk.new_id(), kind })}>
          "New {kind.label}"
        </menus.MenuItem>
      }
    </menus.Menu>
    <menus.Menu disabled={terms.is_empty()}>
      view label() { <Icon name={icons.pencil}/>"Change a term" }
      for term in terms {
        <menus.MenuItem on.click={@entry.rewrite(term, desk.new_id())}>
          {label_of(term)}
        </menus.MenuItem>
      }
    </menus.Menu>
  </div>
}
