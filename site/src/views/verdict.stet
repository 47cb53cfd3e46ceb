// The comparison in a few sentences and figures.
import ../desk
import ../rules/headline { headline }
import ../rules/money { dollars }
import ../rules/wording { damages_text, headline_text, more_or_less, together_text }

pub view Verdict() {
  live comparison = desk.comparison
  live extra_cost = @comparison.renewal_premium() - @comparison.expiring.premium
  live news = headline(desk.changes)

  <section class="verdict">
    <div class="news">
      <p class="headline">
        <span>"The renewal costs {more_or_less(@extra_cost)}. "</span>
        <span class={if @news.is_good_news() { "good" } else { "bad" }}>
          {headline_text(@news)}
        </span>
      </p>
      if desk.cuts_together is some(trial) {
        <div class="together">
          <p>{together_text(trial)}</p>
          <p class="muted">{damages_text(trial.loss, desk.items)}</p>
        </div>
      }
    </div>
    <dl class="premiums">
      <div class="expiring">
        <dt>"Expiring premium"</dt>
        <dd>{dollars(@comparison.expiring.premium)}</dd>
        <dd class="muted">{@comparison.expiring.insurer}</dd>
      </div>
      <div class="renewal">
        <dt>"Renewal premium"</dt>
        <dd>{dollars(@comparison.renewal_premium())}</dd>
        <dd class="muted">
          if @comparison.chosen_options().is_empty() {
            {@comparison.renewal.insurer}
          } else {
            "With {dollars(@comparison.options_price())} of options"
          }
        </dd>
      </div>
    </dl>
  </section>
}
