// The shed's receipts for each block, beside the bins that were tallied there.
import icons { Icon }
import ../harvest
import ../rules/amounts
import ../rules/day { Day }
import ../rules/shed { Comparison, Load, Receipt }
import ../rules/tally { Block }
import ./shed_badge { ShedBadge }
import ./typed_form { TypedForm }
import ./unsaved { UnsavedTyping }
import ./words

// Past this many, the little bins are too many to take in.
const most_bins_drawn = 400

pub view ShedTab(day: Day) {
  live all = shed.compare(day.tally, day.receipts)

  <div class="stack">
    if @all.is_empty() {
      <p class="panel empty">"Add a block to the tally, and its receipts can go here."</p>
    } else {
      <p class="lead">
        <b>
          "The tally has {words.bins(@all.sum(it => it.tallied))}, and the shed has {@all.sum(it => it.received)}."
        </b>
        " Pay always follows the tally, whatever the receipts say."
      </p>
    }
    <div class="cards">
      for comparison in @all key comparison.block.id {
        <BlockCard
          comparison={comparison}
          mix_up={shed.likely_mix_up(comparison, @all)}
          receipts={day.receipts.filter(it => it.block == comparison.block.id)}
        />
      }
    </div>
  </div>
}

view BlockCard(comparison: Comparison, mix_up: Block?, receipts: List<Receipt>) {
  <section class="panel stack shed-block" aria-label={comparison.block.name}>
    <header>
      <h2>{comparison.block.name}</h2>
      <ShedBadge verdict={comparison.verdict()}/>
    </header>
    <p class="counts">
      <b>"{comparison.tallied}"</b>" tallied " <b>"{comparison.received}"</b>" received"
    </p>
    <BinStack tallied={comparison.tallied} received={comparison.received}/>
    if advice(comparison, mix_up) is some(sentence) { <p class="advice">{sentence}</p> }
    <ul class="receipts" tabindex="-1">
      for receipt in receipts {
        <ReceiptItem receipt={receipt} block={comparison.block}/>
      }
    </ul>
    <ReceiptForm key={comparison.block.id} block={comparison.block}/>
  </section>
}

fn advice(comparison: Comparison, mix_up: Block?) -> Text? {
  if mix_up is some(other) {
    return "The shed is over by as many in {other.name}, so a load may be under the wrong block."
  }

  match comparison.verdict() {
    :shed_has_fewer(_) =>
      "Look for a missing receipt, or a bin that's still in the rows. Every tallied bin is paid."
    :shed_has_more(_) =>
      "Someone may have picked bins that aren't on the tally, and be owed for them."
    else => none
  }
}

view BinStack(tallied: Int, received: Int) {
  if 0 < max(tallied, received) <= most_bins_drawn {
    <div class="bins" aria-hidden="true">
      for i in 0..max(tallied, received) {
        <i
          class.unreceived={i >= received}
          class.untallied={i >= tallied}
          class.lost={0 < received <= i}
        ></i>
      }
    </div>
  }
}

view ReceiptItem(receipt: Receipt, block: Block) {
  name = if receipt.ticket.is_empty() { "No ticket number" } else { "Ticket {receipt.ticket}" }

  <li>
    <span>{name}</span>
    <span class="end">" {words.bins(receipt.bins)}"</span>
    <button
      class="ghost icon small"
      aria-label="Remove from {block.name}: {name}"
      on.click={harvest.change(day => day.remove_receipt(receipt.id))}
    >
      <Icon name={icons.x}/>
    </button>
  </li>
}

view ReceiptForm(block: Block) {
  var ticket = ""
  var typed_bins = ""
  var problem: Text? = none

  fn add() {
    number = copy @ticket
    bins = Load.of(amounts.read_bins(@typed_bins) else 0) else {
      @problem = "Type how many bins are on the receipt, from 1 to 999."
      return
    }

    if harvest.change(day => day.add_receipt(number, block.id, bins)) {
      (@ticket, @typed_bins, @problem) = ("", "", none)
      Window.focus("ticket-{Int(block.id)}")
    } else {
      @problem = "Ticket {number.trim()} is already in for this block."
    }
  }

  <TypedForm class="new-receipt" on.submit={add()}>
    <input
      id="ticket-{Int(block.id)}"
      aria-label="Ticket for {block.name}"
      placeholder="Ticket no."
      autocomplete="off"
      maxlength="30"
      value={edit @ticket}
    />
    <input
      aria-label="Bins received from {block.name}"
      placeholder="Bins"
      inputmode="numeric"
      autocomplete="off"
      value={edit @typed_bins}
    />
    <button aria-label="Add receipt for {block.name}">"Add receipt"</button>
    if @problem is some(message) { <p class="danger" role="alert">{message}</p> }
    if not @ticket.is_blank() or not @typed_bins.is_blank() { <UnsavedTyping/> }
  </TypedForm>
}
