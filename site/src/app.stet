import widgets/dialog
import widgets/tooltips
import ./views/calendar { Calendar }
import ./views/chart { MonthlyChart }
import ./views/explanation { Explanation }
import ./views/headline { Headline }
import ./views/masthead { Masthead }
import ./views/receipt { Receipt }

view Page() {
  <div class="page">
    <Masthead/>
    <main>
      <Headline/>
      <div class="dashboard">
        <Receipt/>
        <div class="panels">
          <MonthlyChart/>
          <Explanation/>
          <Calendar/>
        </div>
      </div>
    </main>
    <dialog.ConfirmDialog/>
    <tooltips.Tooltips/>
  </div>
}
