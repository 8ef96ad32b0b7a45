// One player's nights, and their score against each rival.
import locale
import extra/data_table { column }
import ../../src/profiles { Outing, Rival }
import ./layout { Shell }
import ./words

view PlayerScreen(id: Text) at "/players/{id}" in Shell {
  live profile = await Server.profiles.show(id)
  live takings = @profile.outings.map(outing => outing.banked)

  <title>{@profile.name}</title>
  <main class="flow">
    <header>
      <hgroup>
        <h1>{@profile.name}</h1>
        <p>"{@takings.size.with_noun("night", "nights")} at the table, over all seasons"</p>
      </hgroup>
    </header>
    <dl class="stats">
      <Stat label="Points banked" figure={@takings.sum()}/>
      <Stat label="Knockouts" figure={@profile.outings.sum(outing => outing.knockouts)}/>
      <Stat label="Nights won" figure={@profile.wins}/>
      <Stat label="Best night" figure={@takings.max() else 0}/>
    </dl>
    <div class="columns">
      <section class="wide outings"><Outings outings={@profile.outings}/></section>
      <section class="rivals"><Rivals rivals={@profile.rivals}/></section>
    </div>
  </main>
}

view Stat(label: Str, figure: Int) {
  <div><dt>{label}</dt><dd>{figure.with_commas()}</dd></div>
}

view Outings(outings: List<Outing>) {
  live columns = [
    column("date", "Night", cell_class: "wrap"),
    column("place", "Finish"),
    column("knockouts", "KOs"),
    column("banked", "Banked"),
  ]
  live rows = data_table.table(outings, outing => outing.id, @columns)

  <h2>"Night by night"</h2>
  <data_table.Table table={@rows} label="Night by night" cards={false} class="figures">
    view cell(outing, field) {
      match field {
        "date" => {
          <a href="/nights/{outing.id}">{locale.date(outing.date)}</a>
          <small class="muted">" {outing.venue}"</small>
        }
        "place" => "{finish_of(outing)}"
        else => "{@rows.cell_text(outing, field)}"
      }
    }
  </data_table.Table>
  if @rows.page_count > 1 { <data_table.Footer table={@rows}/> }
}

fn finish_of(outing: Outing) -> Text {
  place = outing.place else return "Still in"
  "{words.ordinal(place)} of {outing.field_size}"
}

view Rivals(rivals: List<Rival>) {
  live columns = [
    column("name", "Against", cell_class: "wrap"),
    column("won", "Won"),
    column("lost", "Lost"),
  ]
  live rows = data_table.table(rivals, rival => rival.id, @columns)

  <h2>"Head to head"</h2>
  <data_table.Table
    table={@rows}
    label="Head to head"
    empty="No knockouts either way, yet."
    cards={false}
    class="figures"
  >
    view cell(rival, field) {
      if field == "name" {
        <a href="/players/{rival.id}">{rival.name}</a>
      } else {
        {@rows.cell_text(rival, field)}
      }
    }
  </data_table.Table>
  if @rows.page_count > 1 { <data_table.Footer table={@rows}/> }
}
