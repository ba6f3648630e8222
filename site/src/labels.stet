// How the screens word and color the things that several of them show.
import ../../src/sale { Stage }

pub table stage_label(stage: Stage) -> Str {
  :bidding => "Out to bid"
  :awarded => "Winner named"
  :ordered => "Ordered"
  :lost    => "No order"
}

pub view StageBadge(stage: Stage) {
  <span
    class="badge"
    class.primary={stage is :bidding}
    class.warning={stage is :awarded}
    class.success={stage is :ordered}
  >
    {stage_label(stage)}
  </span>
}
