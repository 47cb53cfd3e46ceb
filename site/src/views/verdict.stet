// The comparison in two sentences and a few figures.
import ../desk
import ../rules/money { dollars }
import ../rules/wording { more_or_less, worst_news }

pub view Verdict() {
  live comparison = desk.comparison
  live extra_cost = @comparison.renewal_premium() - @comparison.expiring.premium
  live cuts_left = desk.changes.flat_map(change => change.left)

  <section class="verdict">
    <p class="headline">
      <span>"The renewal costs {more_or_less(@extra_cost)}. "</span>
      if worst_news(@cuts_left) is some(news) {
        <span class="bad">{news}</span>
      } else if not @cuts_left.is_empty() {
        <span class="bad">"It drops a coverage, though none of the sample losses pays less."</span>
      } else if desk.changes.is_empty() {
        <span class="good">"No cuts were found."</span>
      } else {
        <span class="good">"Every cut that was found is restored."</span>
      }
    </p>
    <dl class="premiums">
      <div class="expiring">
        <dt>"Expiring premium"</dt>
        <dd>{dollars(@comparison.expiring.premium)}</dd>
        <dd class="muted">{@comparison.expiring.insurer}</dd>
      </div>
      <div class="renewal">
        <dt>"Renewal premium"</dt>
        <dd>{dollars(@comparison.renewal_premium())}</dd>
        <dd class="muted">
          if @comparison.chosen_options().is_empty() {
            {@comparison.renewal.insurer}
          } else {
            "With {dollars(@comparison.options_price())} of options"
          }
        </dd>
      </div>
    </dl>
  </section>
}
