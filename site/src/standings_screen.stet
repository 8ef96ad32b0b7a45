// Who has banked the most in a season.
import locale
import extra/data_table { column }
import widgets/dialog
import ../../src/seasons { Season, Standing }
import ./layout { Shell }
import ./leaders { Podium, Race }
import ./night_cards { ResultList }

view StandingsScreen(season: Int? = none) at "/standings" in Shell {
  live shown = await Server.seasons.show(season)

  <title>"Season {@shown.number}"</title>
  <main class="flow">
    <header>
      <hgroup><h1>"Season {@shown.number}"</h1><p>{summary(@shown)}</p></hgroup>
      <div class="row">
        for number in [@shown.number - 1, @shown.number + 1] if 1 <= number <= @shown.latest {
          <a class="button" href="/standings?season={number}">"Season {number}"</a>
        }
        if @shown.may_end { <EndButton number={@shown.number}/> }
      </div>
    </header>
    if @shown.standings.is_empty() {
      <p class="empty">"Nobody has played yet this season."</p>
    } else {
      <Podium season={@shown}/>
      <div class="columns">
        <section>
          <h2>"Standings"</h2>
          // The screen stays when only the query string changes, and so would the table's page.
          <StandingsTable key={@shown.number} standings={@shown.standings}/>
        </section>
        <section><Race season={@shown}/></section>
      </div>
    }
    if @shown.number < @shown.latest {
      <section><h2>"Results"</h2><ResultList results={@shown.nights.reversed()}/></section>
    }
  </main>
}

fn summary(season: Season) -> Text {
  if season.number == season.latest { return "Every point that has been banked, as it happens." }
  champions = season.standings.filter(it => it.rank == 1).map(it => it.name)
  "Won by {locale.list(champions)}, over {season.nights.size.with_noun("night", "nights")}."
}

view StandingsTable(standings: List<Standing>) {
  live columns = [
    column("rank", "#", width: 56),
    column("name", "Player", cell_class: "wrap"),
    column("points", "Points"),
    column("knockouts", "KOs"),
    column("wins", "Wins"),
    column("nights", "Nights"),
  ]
  live rows = data_table.table(standings, standing => standing.id, @columns)

  <data_table.Table table={@rows} label="Standings" cards={false} class="figures">
    view cell(standing, field) {
      match field {
        "name" => <a class.me={standing.is_me} href="/players/{standing.id}">{standing.name}</a>
        "points" => <b>{standing.points.with_commas()}</b>
        else => "{@rows.cell_text(standing, field)}"
      }
    }
  </data_table.Table>
  if @rows.page_count > 1 { <data_table.Footer table={@rows}/> }
}

view EndButton(number: Int) {
  <button
    on.click={
      ending = number
      detail = "Its standings become final, and everyone starts the next season on 0 points."
      if await dialog.confirm("End the season?", detail: detail, accept: "End season {ending}") {
        await Server.seasons.end(ending)
      }
    }
  >
    "End the season"
  </button>
}
