// The icons and colors that stand for levels, activities and tools, wherever they're shown.
import icons
import ../rules/job { Id }
import ../rules/nesting { Level }
import ../rules/timing { Activity }

pub table of_level(level: Level) -> icons.Drawing {
  :clamping => icons.anvil
  :position => icons.rotate_cw
  :tool     => icons.drill
  :part     => icons.box
}

pub table of_activity(activity: Activity) -> icons.Drawing {
  :clamping    => icons.anvil
  :tool_change => icons.drill
  :rotation    => icons.rotate_cw
  :travel      => icons.move_horizontal
  :cutting     => icons.sparkles
}

// Which of style.css's eight colors a tool has.
pub fn tint(tool: Id) -> Int { tool.floor_mod(8) }
