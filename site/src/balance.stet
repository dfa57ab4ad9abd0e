// A library's balance, which is what it has borrowed less what it has lent.

pub fn signed(balance: Int) -> Text {
  if balance > 0 { "+{balance}" } else if balance < 0 { "−{-balance}" } else { "0" }
}

// The bar grows from the middle, and fills its half at a balance of `reach` either way.
pub view BalanceBar(balance: Int, reach: Int) {
  <div class="balance">
    <span class="number">{signed(balance)}</span>
    <div class="track" aria-hidden="true">
      <span
        class.in-credit={balance < 0}
        style.width="{balance.abs() * 50 / max(reach, 1)}%"
      ></span>
    </div>
  </div>
}
