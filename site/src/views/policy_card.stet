// One policy, with its terms to add to and edit.
import icons { Icon }
import widgets/toasts
import ../desk
import ../rules/edits { copy_expiring }
import ../rules/endorsement_entry { EndorsementEntry }
import ../rules/entry { read_sum }
import ../rules/money { dollars }
import ../rules/policy { Policy }
import ../rules/term_entry { Kind, TermEntry }
import ../rules/trial { Side }
import ./endorsement_form { EndorsementEditor }
import ./form_parts { WordsField }
import ./term_form { TermEditor }
import ./term_summary { Amendments, WrittenTerm }

pub view PolicyCard(side: Side) {
  var editing: TermEntry? = none
  live policy = desk.comparison.policy(side)

  <section class="sheet policy {side.name}" aria-label={side.label}>
    <h2>{side.label}</h2>
    <Particulars side={side} policy={@policy}/>
    if side == :renewal and @policy.written().is_empty() and not desk.sides.expiring.is_empty() {
      <button class="primary" on.click={start_from_copy()}>
        <Icon name={icons.copy_plus}/>"Start from a copy of the expiring terms"
      </button>
    }
    for kind in Kind.all {
      listed = @policy.terms.filter(term => Kind.of(term.rule) == kind)
      <Group
        title={kind.plural}
        add_label="{side.label}: add {kind.label}"
        is_empty={listed.is_empty()}
        on.add={@editing = TermEntry { id: desk.new_id(), kind }}
      >
        for term in listed {
          <button
            class="plain entry"
            aria-label="{side.label}: edit {term.name}"
            on.click={@editing = TermEntry.of(term)}
          >
            <WrittenTerm term={term} side={side}/>
          </button>
        }
      </Group>
    }
    <Endorsements side={side} policy={@policy}/>
  </section>
  if @editing is some(start) {
    <TermEditor key={start.id} side={side} start={start} on.close={@editing = none}/>
  }
}

fn start_from_copy() {
  desk.update(it => copy_expiring(edit it)) catch mistake {
    toasts.show(mistake.message, kind: :error)
  }
}

view Endorsements(side: Side, policy: Policy) {
  var editing: EndorsementEntry? = none

  <Group
    title="Endorsements"
    add_label="{side.label}: add endorsement"
    is_empty={policy.endorsements.is_empty()}
    on.add={@editing = EndorsementEntry { id: desk.new_id() }}
  >
    for endorsement in policy.endorsements {
      <button
        class="plain entry"
        aria-label="{side.label}: edit {endorsement.name}"
        on.click={@editing = EndorsementEntry.of(endorsement)}
      >
        <strong>{endorsement.name}</strong>
        <Amendments endorsement={endorsement} side={side}/>
      </button>
    }
  </Group>
  if @editing is some(start) {
    <EndorsementEditor
      key={start.id}
      place={:policy(side)}
      start={start}
      on.close={@editing = none}
    />
  }
}

view Particulars(side: Side, policy: Policy) {
  fn set_premium(typed: Str) {
    premium = read_sum(typed, "premium") catch mistake {
      toasts.show(mistake.message, kind: :error)
      return
    }

    desk.update_policy(side, it => it.premium = premium)
  }

  <div class="fields">
    <label>"Insurer" <WordsField which={:insurer(side)} label="{side.label}: insurer"/></label>
    <label>
      "Yearly premium"
      <input
        aria-label="{side.label}: yearly premium"
        value={dollars(policy.premium)}
        on.change={set_premium(value)}
      />
    </label>
  </div>
}

view Group(title: Str, add_label: Str, is_empty: Bool, children: view(), on.add) {
  <div class="group">
    <div class="heading">
      <h3>{title}</h3>
      <button class="ghost small" aria-label={add_label} on.click={on.add()}>
        <Icon name={icons.plus}/>"Add"
      </button>
    </div>
    children()
    if is_empty { <p class="muted">"None"</p> }
  </div>
}
