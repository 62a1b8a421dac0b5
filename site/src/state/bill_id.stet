// Which account a bill is in, and its number.
pub data BillId { account: Text, number: Int }

pub fn BillId.address(self) -> Href { "/?account={@account}&bill={@number}" }
