// The comparison in two sentences and a few figures.
import ../desk
import ../rules/headline { headline }
import ../rules/money { dollars }
import ../rules/wording { headline_text, more_or_less }

pub view Verdict() {
  live comparison = desk.comparison
  live extra_cost = @comparison.renewal_premium() - @comparison.expiring.premium
  live news = headline(desk.changes)

  <section class="verdict">
    <p class="headline">
      <span>"The renewal costs {more_or_less(@extra_cost)}. "</span>
      <span class={if @news.is_good_news() { "good" } else { "bad" }}>
        {headline_text(@news)}
      </span>
    </p>
    <dl class="premiums">
      <div class="expiring">
        <dt>"Expiring premium"</dt>
        <dd>{dollars(@comparison.expiring.premium)}</dd>
        <dd class="muted">{@comparison.expiring.insurer}</dd>
      </div>
      <div class="renewal">
        <dt>"Renewal premium"</dt>
        <dd>{dollars(@comparison.renewal_premium())}</dd>
        <dd class="muted">
          if @comparison.chosen_options().is_empty() {
            {@comparison.renewal.insurer}
          } else {
            "With {dollars(@comparison.options_price())} of options"
          }
        </dd>
      </div>
    </dl>
  </section>
}
