// The ways that tools and training are drawn.
import editing { Draft }
import icons { Icon }
import ../../share/kit { Course, Item, Tool }

pub view ItemIcon(item: Item) {
  match item {
    :tool(:tractor) => <Icon name={icons.tractor}/>
    :tool(:splitter) => <Icon name={icons.axe}/>
    :course(:first_aid) => <Icon name={icons.heart_pulse}/>
    :course(_) => <Icon name={icons.graduation_cap}/>
    :tool(:chainsaw) => <OwnIcon>
      <path d="M2 11h9v7H2zM4 11V7h3l3 4M11 12h9a2.5 2.5 0 0 1 0 5h-9M14 12v-2M18 12v-2M14 17v2M18 17v2"/>
    </OwnIcon>
    :tool(:trailer) => <OwnIcon>
      <path d="M6 16H2V8h15v8h-4M17 16h5v2M2 12h15"/><circle cx="9.5" cy="17.5" r="2.5"/>
    </OwnIcon>
    :tool(:winch) => <OwnIcon>
      <path d="M8 3h11v12a3 3 0 1 1-3 3M8 8.5v1"/><circle cx="8" cy="9" r="6"/>
    </OwnIcon>
    :tool(:cant_hook) => <OwnIcon><path d="M21 3 5 19M11 13c4 2 5 6 2 9l-2-2"/></OwnIcon>
  }
}

// For the tools that Lucide has no icon of.
view OwnIcon(children: view()) {
  <svg class="own-icon" viewBox="0 0 24 24" aria-hidden="true">children()</svg>
}

// Those that are `marked` stand out, and a screen reader says `mark` after each.
pub view Chips(items: [Item], marked: [Item] = [], mark: Str = "") {
  <ul class="chips">
    for item in items key item.label() {
      <li class.marked={marked.has(item)}>
        <ItemIcon item={item}/>
        <span>{item.label()}</span>
        if marked.has(item) { <small class="sr-only">" ({mark})"</small> }
      </li>
    }
  </ul>
}

pub view ToolBoxes(legend: Str, edit tools: Draft<List<Tool>>) {
  <fieldset>
    <legend>{legend}</legend>
    <div class="tiles">
      for tool in Tool.all {
        <label>
          <input type="checkbox" value={tool} checked={edit @tools}/>
          <ItemIcon item={:tool(tool)}/>
          {tool.label}
        </label>
      }
    </div>
  </fieldset>
}

pub view CourseBoxes(legend: Str, edit courses: Draft<List<Course>>) {
  <fieldset>
    <legend>{legend}</legend>
    <div class="tiles">
      for course in Course.all {
        <label>
          <input type="checkbox" value={course} checked={edit @courses}/>
          <ItemIcon item={:course(course)}/>
          {course.label}
        </label>
      }
    </div>
  </fieldset>
}
