// The tools and training that a plot can require, and that a resident can have.

pub table Tool | label: Str {
  chainsaw     | "Chainsaw"
  trailer      | "Trailer"
  winch        | "Winch"
  tractor      | "Tractor"
  splitter     | "Log splitter"
  cant_hook    | "Cant hook"
}

pub table Course | label: Str {
  chainsaw       | "Chainsaw training"
  winch          | "Winch training"
  first_aid      | "First aid training"
}

// What a plot requires, or what a resident brings.
pub data Kit { tools: List<Tool> = [], courses: List<Course> = [] }

// One thing in a kit.
pub type Item = tool(Tool) | course(Course)

pub fn Item.label(self) -> Text {
  match self {
    :tool(tool) => tool.label
    :course(course) => course.label
  }
}

// Returns the same kit in the tables' order, with nothing twice.
pub fn Kit.tidied(self) -> Kit {
  Kit {
    tools: Tool.all.filter(tool => @tools.has(tool)),
    courses: Course.all.filter(course => @courses.has(course)),
  }
}

pub fn Kit.items(self) -> List<Item> {
  @tools.map(tool => Item.tool(tool)) + @courses.map(course => Item.course(course))
}
