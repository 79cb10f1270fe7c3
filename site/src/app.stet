import widgets/dialog
import widgets/tooltips
import ./views/calendar { Calendar }
import ./views/chart { MonthlyChart }
import ./views/explanation { Explanation }
import ./views/headline { Headline }
import ./views/masthead { Masthead }
import ./views/pick_bar { PickBar }
import ./views/receipt { Receipt }
import ./views/records { Records }

view Page() {
  <div class="page">
    <Masthead/>
    <main>
      <Headline/>
      <PickBar/>
      <div class="dashboard">
        <Receipt/>
        <div class="panels">
          <MonthlyChart/>
          <Explanation/>
        </div>
      </div>
      <Calendar/>
      <Records/>
    </main>
    <dialog.ConfirmDialog/>
    <tooltips.Tooltips/>
  </div>
}
