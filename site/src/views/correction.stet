// Lets the household overrule the page about the merchant that's picked.
import ../household
import ../rules/corrections { Correction, Treatment }

pub view MerchantCorrection(merchant: Text) {
  live correction = household.corrections.get(merchant) else Correction {}

  <div class="correction" role="group" aria-label="Correct {merchant}">
    <p>"Did we get " <b>{merchant}</b> " wrong?"</p>
    <label>
      "Count it as"
      <select
        value={@correction.treatment}
        on.change={household.correct(merchant, Correction { ..@correction, treatment: value })}
      >
        <option value="">"what was found"</option>
        for treatment in Treatment.all {
          <option value={treatment.name}>{treatment.label}</option>
        }
      </select>
    </label>
    <label>
      "File it under"
      <select
        value={@correction.category}
        on.change={household.correct(merchant, Correction { ..@correction, category: value })}
      >
        <option value="">"its own category"</option>
        for name in household.categories { <option value={name}>{name}</option> }
      </select>
    </label>
  </div>
}
