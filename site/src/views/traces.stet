// Shows where on the pitch a shape was played, by laying all of its instances over each other.
import ../drawing/geometry { path_through, pitch_bend }
import ../rules/row { Row }
import ../state/team

pub view Traces(row: Row) {
  // The gold lines are thinner and go on top, so that a link shows both of its outcomes.
  for index, instance in row.instances.sorted_by(found => found.ending.is_shot) key index {
    <path
      class="trace"
      class.scoring={instance.ending.is_shot}
      d={path_through(team.lineup.spots_of(instance.shirts), pitch_bend)}
    />
  }
}
