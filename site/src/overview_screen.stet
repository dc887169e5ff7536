// The first screen, which shows how every drain stands at its latest reading.
import icons { Icon }
import locale
import ../../share/comparing { Standing }
import ../../src/account
import ../../src/history { Assessed }
import ../../src/overview
import ./drain_card { DrainCard, has_left_out }
import ./layout { Shell }
import ./wording { metres, standing_label }

view OverviewScreen() at "/" in Shell {
  live me = await Server.account.me()
  live dam = await Server.overview.get()
  live latest = @dam.cards.filter_map(card => card.latest)

  <title>{@dam.dam_name}</title>
  <header>
    <hgroup>
      <h1>{@dam.dam_name}</h1>
      if @latest.max_by(it => it.facts.taken_at) is some(newest) {
        <p class="lake">
          "The lake stood at {metres(newest.facts.level)} when {newest.author} read it on {locale.date_time(newest.facts.taken_at)}."
        </p>
      }
    </hgroup>
    if not @dam.cards.is_empty() {
      <a class="button primary" href="/report">
        <Icon name={icons.clipboard_pen}/>"Report a round"
      </a>
    }
  </header>
  if @dam.cards.is_empty() { <Welcome is_engineer={@me.is_engineer}/> }
  if not @latest.is_empty() { <Tally latest={@latest}/> }
  if @dam.cards.any(has_left_out) {
    <p class="legend">
      <span class="swatch dot left-out"></span>"Purple dots are readings left out by a baseline."
    </p>
  }
  <ul class="drain-cards">
    for card in @dam.cards key card.drain.id { <DrainCard card={card}/> }
  </ul>
  if not @dam.retired.is_empty() {
    <p class="row retired">
      <span class="muted">"Retired:"</span>
      for drain in @dam.retired { <a href="/drains/{drain.id}">{drain.details.name}</a> }
    </p>
  }
}

view Tally(latest: [Assessed]) {
  <dl class="stats tally">
    for standing in Standing.all {
      count = latest.count(it => it.facts.standing == standing)
      <div class={standing.name} class.counted={count > 0}>
        <dt>{standing_label(standing)}</dt>
        <dd>{count.with_noun("drain", "drains")}</dd>
      </div>
    }
  </dl>
}

view Welcome(is_engineer: Bool) {
  if is_engineer {
    <div class="card stack welcome">
      <h2>"Three steps to your first comparison"</h2>
      <ol>
        <li>
          <a href="/setup">"Add the dam's drains"</a> ", and copy in its old logbook if it has one."
        </li>
        <li><a href="/people">"Invite the attendants"</a> ", who report flows on their rounds."</li>
        <li>"Accept the readings that are normal. Three at nearby lake levels make a band."</li>
      </ol>
    </div>
  } else {
    <p class="empty">"The engineer hasn't added any drains yet."</p>
  }
}
