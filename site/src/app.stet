// How the Building Swayed: a drill in deciding which floors to inspect first after an earthquake.
import ./views/findings { Findings }
import ./views/masthead { Masthead }
import ./views/ranking_table { RankingTable }

view Page() {
  <div>
    <Masthead/>
    <main>
      <Findings/>
      <RankingTable/>
    </main>
  </div>
}
