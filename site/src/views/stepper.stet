import icons { Icon }
import ../selection

pub view MonthStepper() {
  <div class="row stepper">
    <button
      class="icon"
      aria-label="Previous month"
      disabled={selection.month_after(-1) is none}
      on.click={selection.step_month(-1)}
    >
      <Icon name={icons.chevron_left}/>
    </button>
    <button
      class="icon"
      aria-label="Next month"
      disabled={selection.month_after(1) is none}
      on.click={selection.step_month(1)}
    >
      <Icon name={icons.chevron_right}/>
    </button>
  </div>
}
