// Walks from an ordinary month to the chosen one, by way of timing, prices and extra spending.
import ../rules/focus { Pick }
import ../rules/reasons { Cause, Reason }
import ../selection
import ./endings { MissingAccounts }
import ./scale { Scale }
import ./stepper { MonthStepper }
import ./verdicts { note_on, title_of, verdict }
import ./words { money, month_name, signed_money }

const reasons_before_folding = 4

pub view Explanation() {
  live month = selection.month

  <section class="panel explanation" aria-labelledby="explanation-title">
    <header>
      <hgroup>
        <h2 id="explanation-title">
          "Why {month_name(@month.month)} cost {money(@month.paid.total())}"
        </h2>
        <p>
          {verdict(@month, selection.ordinary.total())}
          if not selection.books.period.is_whole(@month.month) {
            " Only part of this month is here."
          }
          <MissingAccounts month={@month.month}/>
        </p>
      </hgroup>
      <MonthStepper/>
    </header>
    <Waterfall/>
    <div class="causes">
      for cause in Cause.all { <Reasons cause={cause} key={@month.month}/> }
    </div>
  </section>
}

view Waterfall() {
  live changes = Cause.all.map(it => selection.month.due_to(it))
  live stops =
    List.filled_by(@changes.size + 1, at => selection.ordinary.total() + @changes[..at].sum())
  live scale = Scale.fitting(@stops)

  <div class="waterfall">
    <Step label="An ordinary month" to={selection.ordinary.total()} scale={@scale}/>
    for at, cause in Cause.all key at {
      <Step
        label={title_of(cause, @changes[at] < 0)}
        from={@stops[at]}
        to={@stops[at + 1]}
        scale={@scale}
      />
    }
    <Step
      label={month_name(selection.month.month)}
      to={selection.month.paid.total()}
      scale={@scale}
    />
  </div>
}

// A step with no `from` is a total, which starts at zero.
view Step(label: Str, from: Int? = none, to: Int, scale: Scale) {
  start = from else 0

  <div class="step" class.whole={from is none} class.saving={to < start}>
    <span>{label}</span>
    <span class="track">
      <i
        style.left="{scale.position(min(start, to))}%"
        style.width="{scale.length((to - start).abs())}%"
      ></i>
    </span>
    <b>
      {if from is none { money(to) } else { signed_money(to - start) }}
    </b>
  </div>
}

view Reasons(cause: Cause) {
  var shows_all = false
  live reasons = selection.month.reasons_by_size(cause)
  live shown = if @shows_all { @reasons.size } else { min(reasons_before_folding, @reasons.size) }

  <div class="cause cause-{cause.name}" tabindex="-1">
    <h3>{title_of(cause, selection.month.due_to(cause) < 0)}</h3>
    if @reasons.is_empty() { <p class="muted">"Nothing this month."</p> }
    for at, reason in @reasons[..@shown] key at { <ReasonLine reason={reason}/> }
    if @shown < @reasons.size {
      <button class="plain reason rest" on.click={@shows_all = true}>
        <span>"{@reasons.size - @shown} more"</span>
        <b>{signed_money(@reasons[@shown..].sum(it => it.cents))}</b>
      </button>
    }
  </div>
}

view ReasonLine(reason: Reason) {
  live pick: Pick = match reason.source.pattern {
    :category_habit => :category(reason.source.category)
    else => :merchant(reason.source.merchant)
  }

  <button class="plain reason" on.click={selection.toggle(@pick)}>
    <i class="swatch kind-{reason.source.kind().name}"></i>
    <span>{@pick.label()}</span>
    <b>{signed_money(reason.cents)}</b>
    <small>{note_on(reason)}</small>
  </button>
}
