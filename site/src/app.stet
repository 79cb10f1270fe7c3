import widgets/dialog
import widgets/tooltips
import ./household
import ./views/calendar { Calendar }
import ./views/card_payments { CardPayments }
import ./views/chart { MonthlyChart }
import ./views/endings { EarlyEndings }
import ./views/explanation { Explanation }
import ./views/headline { Headline }
import ./views/left_out { LeftOut, NothingToCount }
import ./views/masthead { Masthead }
import ./views/method { Method }
import ./views/pick_bar { PickBar }
import ./views/receipt { Receipt }
import ./views/records { Records }
import ./views/short_history { ShortHistory }

// A household's own transactions are forgotten only once it has said yes.
claim before household.use_pasted(text) { text is not none or dialog.confirm returned true }

view Page() {
  <div class="page">
    <Masthead/>
    <main>
      if household.transaction_count > 0 { <Dashboard/> } else { <NothingToCount/> }
      <LeftOut/>
    </main>
    <Method/>
    <dialog.ConfirmDialog/>
    <tooltips.Tooltips/>
  </div>
}

view Dashboard() {
  <Headline/>
  <EarlyEndings/>
  <CardPayments/>
  <ShortHistory/>
  <PickBar/>
  <div class="dashboard">
    <Receipt/>
    <div class="panels">
      <MonthlyChart/>
      <Explanation/>
    </div>
  </div>
  <Calendar/>
  <Records/>
}
