// The form for one term, which endorsements also use for those that they add.
import ../desk
import ../rules/edits { put_term, remove_term }
import ../rules/entry { toggled }
import ../rules/term_entry { Basis, TermEntry }
import ../rules/trial { Side }
import ./form_parts { Editor, PerilToggles, Toggle }

pub view TermEditor(side: Side, start: TermEntry, on.close) {
  var entry = start
  var problem: Text? = none
  live is_saved = desk.comparison.policy(side).terms.any(term => term.id == start.id)

  fn save() {
    (to, typed) = (side, @entry)
    desk.update(it => put_term(edit it, to, typed.read())) catch mistake {
      @problem = mistake.message
      return
    }

    on.close()
  }

  fn delete() {
    id = start.id
    desk.update_policy(side, it => remove_term(edit it, id))
    on.close()
  }

  <Editor
    title="{side.label}: {if @is_saved { "edit" } else { "new" }} {start.kind.label}"
    problem={@problem}
    can_delete={@is_saved}
    on.save={save()}
    on.delete={delete()}
    on.close={on.close()}
  >
    <TermFields entry={edit @entry}/>
  </Editor>
}

pub view TermFields(edit entry: TermEntry) {
  live item_ids = desk.items.map(item => item.id)

  <p class="muted">{@entry.kind.hint}</p>
  <div class="fields">
    <label>"Name" <input value={edit @entry.name}/></label>
    match @entry.kind {
      :coverage | :shared_limit => <label>
        "Limit" <input placeholder="250k" value={edit @entry.amount}/>
      </label>
      :deductible => <DeductibleFields entry={edit @entry}/>
      :coinsurance => <label>
        "Percentage" <input inputmode="numeric" placeholder="80" value={edit @entry.percent}/>
      </label>
      :exclusion | :cash_value => {}
    }
  </div>
  <fieldset class="toggles">
    <legend>"Items"</legend>
    if @entry.kind != :coverage {
      <Toggle
        label="Everything"
        is_on={@entry.scope.items.is_empty()}
        on.toggle={@entry.scope.items = []}
      />
    }
    for item in desk.items {
      <Toggle
        label={item.name}
        is_on={@entry.scope.items.has(item.id)}
        on.toggle={@entry.scope.items = toggled(@item_ids, @entry.scope.items, item.id, value)}
      />
    }
    if desk.items.is_empty() { <span class="muted">"Add the client's items first."</span> }
  </fieldset>
  <PerilToggles legend="Perils" perils={edit @entry.scope.perils}/>
}

view DeductibleFields(edit entry: TermEntry) {
  <label>
    "Basis"
    <select aria-label="Basis" value={edit @entry.basis}>
      for basis in Basis.all { <option value={basis.name}>{basis.label}</option> }
    </select>
  </label>
  match @entry.basis {
    :flat => <label>"Amount" <input placeholder="5,000" value={edit @entry.amount}/></label>
    :percent => {
      <label>
        "Percentage"
        <input aria-label="Percentage" inputmode="decimal" value={edit @entry.percent}/>
        <small>"Of damaged items' value."</small>
      </label>
      <label>"Minimum" <input placeholder="None" value={edit @entry.amount}/></label>
    }
    :waiting => <label>
      "Hours"
      <input aria-label="Hours" inputmode="numeric" value={edit @entry.hours}/>
      <small>"Taken as that share of a year's income."</small>
    </label>
  }
}
