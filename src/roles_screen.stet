// The screen on which the director enters roles, with their entrances and exits.
import extra/term_ui as ui
import ./app { App }
import ./edits { Item }
import ./play { Effort, Place }
import ./times { format }

const role_columns = [
  ui.TableColumn { title: "Role" },
  ui.TableColumn { title: "Actor" },
  ui.TableColumn { title: "Entrances", width: :fixed(9), align: :right },
]

const appearance_columns = [
  ui.TableColumn { title: "Enters", align: :right },
  ui.TableColumn { title: "Exits", align: :right },
  ui.TableColumn { title: "Onstage", align: :right },
]

pub fn show(edit app: App) {
  if app.play().roles.is_empty() {
    ui.panel("Roles", height: :fill, () => ui.text("Press n to enter the first role."))
  } else {
    ui.row(() => {
      ui.panel("Roles", width: :weighted(5), () => role_list(edit app))
      if app.play().roles.get(app.role) is some(role) {
        ui.panel(copy role.name, width: :weighted(4), () => appearance_list(edit app))
      }
    })

    if ui.is_pressed(:char('a'), help: "add entrance") { app.open(:new_appearance(app.role)) }
    if ui.is_pressed(:left) { ui.focus("roles") }
    if ui.is_pressed(:right) { ui.focus("appearances") }
  }

  if ui.is_pressed(:char('n'), help: "new role") { app.open(:new_role) }
}

// The keys for whatever is selected in a list.
pub fn item_keys(edit app: App, item: Item) {
  if ui.is_pressed(:char('e'), help: "edit") { app.open(:item(item)) }
  if ui.is_pressed(:enter) { app.open(:item(item)) }
  if ui.is_pressed(:char('x'), help: "remove") { app.remove(item) }
}

fn role_list(edit app: App) {
  roles = app.play().roles
  app.role = ui.table_list("roles", role_columns, roles.size, app.role, (row, column) => {
    match column {
      0 => ui.label(roles[row].name)
      1 => ui.label(roles[row].actor else "-")
      else => ui.label("{roles[row].appearances.size}", align: :right)
    }
  })

  item_keys(edit app, :role(app.role))
}

fn appearance_list(edit app: App) {
  role = app.play().roles[app.role]
  ui.label("Put on    {effort(role.costume.on)}")
  ui.label("Take off  {effort(role.costume.off)}")
  ui.separator()

  count = role.appearances.size
  selected = ui.table_list(
    "appearances",
    appearance_columns,
    count,
    app.appearance,
    (row, column) => {
      appearance = role.appearances[row]
      text = match column {
        0 => appearance.enter.text()
        1 => appearance.exit.text()
        else => format(appearance.exit.time - appearance.enter.time)
      }

      ui.label(text, align: :right)
    },
  )

  app.appearance = selected
  if count > 0 {
    item_keys(edit app, :appearance(Place { role: app.role, number: selected }))
  }
}

fn effort(effort: Effort) -> Text {
  if effort.helped == effort.alone { return format(effort.alone) }
  "{format(effort.alone)}, or {format(effort.helped)} helped"
}
