// One part and its limit.
import ../../src/parts
import ./chart/chart { Chart }
import ./chart/plot { Trace }
import ./layout { Shell }
import ./points_table { PointsTable }
import ./words

view PartScreen(id: Text) at "/parts/{id}" in Shell {
  live part = await Server.parts.one(id)
  live details = @part.details

  <title>{@details.name}</title>
  <header>
    <hgroup>
      <h1>{@details.name}</h1>
      <p>"Its limit covers {words.range_of(@details.limit)}."</p>
    </hgroup>
  </header>
  <div class="bench">
    <Chart
      label="The part's limit"
      traces={[Trace { kind: :part, label: "Part's limit", curve: @details.limit }]}
    />
    <aside class="stack">
      <PointsTable label="The limit's points" points={@details.limit}/>
      if not @details.notes.is_blank() { <p class="notes">{@details.notes}</p> }
    </aside>
  </div>
}
