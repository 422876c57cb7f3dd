// The lists of clampings, tools and clamping surfaces.
import ../rules/durations { clock }
import ../rules/job { Clamping, Surface }
import ../rules/wording
import ../state/editor
import ../state/plan
import ./listing { Entry, Listing }
import ./scene { SeatedPart }
import ./symbols

pub view ClampingList() {
  <Listing
    title="Clampings"
    noun="clamping"
    hint="The ways that a part is held on the fixture."
    on.add={editor.add_clamping()}
  >
    for clamping in plan.job.clampings {
      <Entry
        name={clamping.name}
        detail={describe(clamping)}
        on.edit={editor.open(:clamping(clamping))}
      >
        <SeatedPart seating={clamping.seating}/>
      </Entry>
    }
  </Listing>
}

fn describe(clamping: Clamping) -> Text {
  var facts: List<Text> = [
    wording.grip(plan.job, clamping),
    "{clock(clamping.changeover)}, and {clock(clamping.loading)} a part",
    "reaches {wording.reach(clamping.seating)}",
  ]
  if not clamping.after.is_empty() {
    facts.push("after {clamping.after.map(id => "“{plan.job.clamping(id).name}”").join(", ")}")
  }

  facts.join(" · ")
}

pub view SurfaceList() {
  <Listing
    title="Clamping surfaces"
    noun="surface"
    hint="What a clamping holds, and a cut may take away."
    on.add={editor.add_surface()}
  >
    for surface in plan.job.surfaces {
      <Entry
        name={surface.name}
        detail={fate_of(surface)}
        on.edit={editor.open(:surface(surface))}
      />
    }
  </Listing>
}

fn fate_of(surface: Surface) -> Text {
  removers = plan.job.cuts.filter(cut => cut.removes.has(surface.id)).map(cut => "“{cut.name}”")
  if removers.is_empty() { "Never removed" } else { "Removed by {removers.join(", ")}" }
}

pub view ToolList() {
  <Listing
    title="Tools"
    noun="tool"
    hint="Each keeps its color on the timeline."
    on.add={editor.add_tool()}
  >
    for tool in plan.job.tools.sorted_by(tool => tool.number) {
      <Entry
        name={tool.label()}
        detail={tool.life.map(life => "Lasts {clock(life)} in cut") else ""}
        aside={plan.job.cuts.count(cut => cut.tool == tool.id).with_noun("cut", "cuts")}
        on.edit={editor.open(:tool(tool))}
      >
        <span class="swatch" data-tint={symbols.tint(tool.id)}></span>
      </Entry>
    }
  </Listing>
}
