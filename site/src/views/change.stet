import ../words/phrases { signed }

// A gain in green, or a loss in red.
pub view Change(amount: Int) {
  <b class="change" class.gain={amount > 0} class.loss={amount < 0}>{signed(amount)}</b>
}
