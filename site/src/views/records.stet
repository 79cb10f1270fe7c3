import widgets/tabs
import ../selection
import ./bill_table { BillTable }
import ./transaction_table { TransactionTable }
import ./words { month_name }

type Listing = bills | month | everything

var listing = Listing.bills

pub fn go_to_transactions() {
  @listing = :everything
  Window.focus("records-title")
}

pub view Records() {
  live month = selection.month.month

  <section class="panel" aria-labelledby="records-title" tabindex="-1">
    <h2 id="records-title" tabindex="-1">"The evidence"</h2>
    <tabs.Tabs
      id="records"
      aria-label="Records"
      items={Listing.all}
      selected={@listing}
      on.select={@listing = value}
    >
      view label(item) {
        match item {
          :bills => "Repeating bills"
          :month => "All of {month_name(@month)}"
          :everything => "All months"
        }
      }
    </tabs.Tabs>
    <tabs.Panel id="records" class="records">
      match @listing {
        :bills => <BillTable/>
        :month => <TransactionTable entries={selection.entries.filter(it => it.month() == @month)}/>
        :everything => <TransactionTable entries={selection.entries}/>
      }
    </tabs.Panel>
  </section>
}
