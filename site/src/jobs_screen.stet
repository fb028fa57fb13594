// Every job that's left to do, most urgent first, and on request those that are shelved.
import extra/data_table { DataTable, FilterOption }
import ../../src/queue { QueuedJob }
import ../../src/releases
import ./job_actions { JobActions, keeping, list_key }
import ./job_parts { BugLink, severity_options, SeverityBadge, ShortestWarning, StageBadge }
import ./layout { Shell }
import ./table_query { unsorted_query }

const holder_options: List<FilterOption> = [
  FilterOption { value: "me", label: "Claimed by you" },
  FilterOption { value: "others", label: "Claimed by someone else" },
  FilterOption { value: "nobody", label: "Needs fix" },
  FilterOption { value: "shelved", label: "Shelved" },
]

view JobsScreen(
  edit search: Text = "",
  edit filter: Text = "",
  edit sort: Text = "",  // Nothing reads it, but this lets the table clear it from the address.
  edit page: Int = 1,
  edit page_size: Int = 25,
) at "/jobs" in Shell {
  live all = await Server.releases.list()
  live found = await Server.queue.page(unsorted_query(@search, @filter, @page, @page_size))
  live rows = keeping(@found.rows)
  live query = unsorted_query(@search, @filter, @page, @page_size)
  live columns = columns_with(@all.map(it => FilterOption { value: it.id, label: it.details.name }))
  live table = data_table.table(
    @rows.jobs,
    list_key,
    @columns,
    @query,
    server_total: @found.total,
    is_loading: @found.query != @query,
    on.query: (@search, @filter, @sort, @page, @page_size) = value.parts(),
  )

  <title>"Jobs"</title>
  <header>
    <hgroup>
      <h1>"Jobs"</h1>
      <p>
        "Those where an upgrade would bring a bug back come first, and then the worst bugs. "
        "To see shelved jobs, filter by status."
      </p>
    </hgroup>
  </header>
  <DataTable table={@table} label="Jobs" empty="There's nothing left to carry.">
    view cell(queued, field) {
      <JobCell queued={queued} field={field} on.asking={@rows.set_asking(queued, value)}/>
    }
  </DataTable>
}

fn columns_with(release_options: [FilterOption]) -> List<data_table.Column> {
  [
    data_table.column("title", "Bug", sortable: false, cell_class: "wrap"),
    data_table.column("severity", "Severity", sortable: false, options: severity_options),
    data_table.column("release", "Release", sortable: false, options: release_options),
    data_table.column("holder", "Status", sortable: false, options: holder_options),
    data_table.column("facts", "Fixed → broken", sortable: false, cell_class: "wrap"),
    data_table.actions_column("Actions", width: 150),
  ]
}

view JobCell(queued: QueuedJob, field: Str, on.asking: Bool) {
  job = queued.job

  match field {
    "title" => <BugLink number={job.version.bug} title={queued.title}/>
    "severity" => <SeverityBadge severity={queued.severity}/>
    "release" => <strong>{job.release}</strong>
    "holder" => <StageBadge job={job}/>
    "facts" => <ShortestWarning job={job}/>
    else => <JobActions job={job} on.asking={on.asking(value)}/>
  }
}
