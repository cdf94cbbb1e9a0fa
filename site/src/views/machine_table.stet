// All that has been entered about each machine, to check against the real ones.
import fields
import extra/data_table
import ../rules/plant { Id, Machine, Plant, max_machines }
import ./plant_board { EditButton, RollCall }

pub data Row {
  id: Id,
  name: Text,
  is_on: Bool,
  battery: Text,
  switch: Text,
  relies_on: Text,
  watts: Int,
}

pub Row is fields.Fields

pub view MachineTable(plant: Plant) {
  var query = data_table.Query { page_size: max_machines }
  live columns = [
    data_table.column("name", "Machine"),
    data_table.column("is_on", "On"),
    data_table.column("battery", "Fed by"),
    data_table.column("switch", "Reached through"),
    data_table.column("relies_on", "Relies on", cell_class: "wrap"),
    data_table.column("watts", "Watts"),
    data_table.actions_column("Edit"),
  ]
  live rows = plant.machines.map(it => row_for(it, plant))
  live table =
    data_table.table(@rows, row => "{row.id}", @columns, query: @query, on.query: @query = value)

  <section class="panel">
    <data_table.Search table={@table}/>
    <data_table.Table table={@table} label="All machines" empty="There are no machines yet.">
      view cell(row, field) {
        machine = plant.machine(row.id) else return
        match field {
          "is_on" => <RollCall machine={machine}/>
          "actions" => <EditButton name={machine.name} subject={:machine(machine)}/>
          else => "{@table.cell_text(row, field)}"
        }
      }
    </data_table.Table>
  </section>
}

fn row_for(machine: Machine, plant: Plant) -> Row {
  Row {
    id: machine.id,
    name: machine.name,
    is_on: machine.is_on,
    battery: plant.battery(machine.battery)?.name else "",
    switch: plant.machines.first_where(it => it.id == machine.switch)?.name else "",
    relies_on: machine.relies_on.filter_map(id => plant.machine(id)).map(it => it.name).join(", "),
    watts: machine.watts,
  }
}
