// One line for each department that the bank asks about first.
import ../drill/departments { Department }
import ../rules/wording { figure_text }
import ../state/drill
import ../state/teams

pub view CriticalDepartments() {
  <section class="panel departments">
    <h2>"Critical departments"</h2>
    <ul>
      for department in Department.all { <Line department={department}/> }
    </ul>
  </section>
}

view Line(department: Department) {
  live standing = department.standing(drill.network, drill.limit)

  <li>
    <span class="title"><b>{department.title}</b>" ({department.floors()})"</span>
    <b class="furthest-lean">{figure_text(department.furthest(drill.network))}</b>
    <span class="standing standing-{@standing.name}">{@standing.label}</span>
    <span class="visits">{department.visits_text(teams.plan)}</span>
  </li>
}
