import widgets/tooltips
import ./views/chart { MonthlyChart }
import ./views/headline { Headline }
import ./views/receipt { Receipt }

view Page() {
  <div class="page">
    <header><h1>"The Ordinary Month"</h1></header>
    <main>
      <Headline/>
      <div class="dashboard">
        <Receipt/>
        <div class="panels">
          <MonthlyChart/>
        </div>
      </div>
    </main>
    <tooltips.Tooltips/>
  </div>
}
