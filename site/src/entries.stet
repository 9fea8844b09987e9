// The panel that lists this courtyard's notebook.
import icons { Icon }
import ./game
import ./pinning
import ./round { Attempt }

pub view Entries() {
  <section class="panel notebook" aria-labelledby="notebook-title">
    <h2 id="notebook-title" class="eyebrow">"Notebook"</h2>
    if game.entries.is_empty() {
      <p class="purpose">
        "Each throw is noted here when it lands, so that you can go back to a near miss and adjust it."
      </p>
    } else {
      <ol>
        for entry in game.entries key (entry.aimed.turn, entry.aimed.power) {
          <Entry entry={entry}/>
        }
      </ol>
    }
  </section>
}

view Entry(entry: Attempt) {
  live direction = entry.aimed.direction_in_words()
  live name = "{@direction} at power {entry.aimed.power}"
  live notes = if entry.flown.strikes.is_empty() {
    "no notes"
  } else {
    entry.flown.notes().map(note => note.label).join(" ")
  }

  live is_best = game.best_entry?.aimed == entry.aimed
  live is_chosen = game.chosen == entry.aimed
  live is_pinned = game.pins.has(entry.aimed)

  <li id={if @is_chosen { "chosen-entry" } else { none }} class="entry" class.chosen={@is_chosen}>
    <button
      class="plain recall"
      aria-label="{@name}: {@notes}, {entry.score.percent}%{if @is_best { ", best" } else { "" }}"
      aria-current={@is_chosen}
      aria-disabled={game.is_throwing}
      on.click={game.choose(entry.aimed)}
    >
      <span class="aimed"><b>{@direction}</b>" at "<b>"{entry.aimed.power}"</b></span>
      <b class="share">"{entry.score.percent}%"</b>
      <span class="played">
        for i, strike in entry.flown.strikes key i {
          <span class="disc" style.--hue={strike.note.hue}>{strike.note.label}</span>
        }
        if entry.flown.strikes.is_empty() { <span>"No notes"</span> }
      </span>
      if @is_best { <small class="best-mark">"Best"</small> }
    </button>
    <button
      class="plain pin"
      aria-label="Pin {@name}"
      aria-pressed={@is_pinned}
      on.click={if @is_pinned { pinning.unpin(entry.aimed) } else { pinning.pin(entry.aimed) }}
    >
      <Icon name={icons.pin}/>
    </button>
  </li>
}
