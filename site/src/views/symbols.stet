// The icon that stands for each level and activity, wherever it's shown.
import icons
import ../rules/nesting { Level }
import ../rules/timing { Activity }

pub table of_level(level: Level) -> icons.Drawing {
  :clamping => icons.anvil
  :position => icons.rotate_cw
  :tool     => icons.drill
  :part     => icons.box
}

pub table of_activity(activity: Activity) -> icons.Drawing {
  :clamping    => icons.anvil
  :tool_change => icons.drill
  :rotation    => icons.rotate_cw
  :travel      => icons.move_horizontal
  :cutting     => icons.sparkles
}
