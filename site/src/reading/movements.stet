// What a row is known by once its date and its sign have been settled. That outlasts an edit, which
// its line number doesn't, so it's how a saved undo or choice finds its row again.
import json { Json }
import time

// Money that was spent is positive. Identical rows have the same key.
pub data RowKey { date: time.Date, description: Text, cents: Int }
pub RowKey is Json

// Money that went out of an account or came into it, as its export describes it.
pub data Movement { account: Int, key: RowKey }
