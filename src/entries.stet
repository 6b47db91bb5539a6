// Reads a batch of reports from JSON one entry at a time, so that a fault costs only its own entry.
import error
import format
import json
import server/http
import ./reports { NewReport }

// `machine` is none if the entry gave none as a string.
pub type Entry = valid(NewReport) | invalid(machine: Text?, message: Text)

// The library would refuse a whole body for one entry's fault, even if it's only a repeated name.
pub fn read_batch(body: [u8]) -> List<Entry> {
  options = json.Options { allow_duplicates: true, keep_deeper_raw: true, from_request: true }
  batch = json.parse_with(body, options)
  fields = batch.root().entries().list()
  if fields.first_where(it => it.name != "reports") is some(other) {
    fail error.with_field(
      error.bad_request("isn't a known field", code: "unknown_name"),
      other.name,
    )
  }

  if fields.size > 1 { fail batch.at("reports").error("appears twice") }
  batch.at("reports").list(max_items: 10_000, entry => read_entry(entry))
}

const report_fields = format.names_of<NewReport, json.Format>()

fn read_entry(entry: json.Node) -> Entry {
  {
    // Only with this option is 300.0 a whole number, as it is in any other request.
    new = entry.decode_strict<NewReport>(ignores_unknown_names: true)
    entry.deny_unknown_names(report_fields)
    Entry.valid(new)
  } catch fault {
    :invalid(copy entry.at("machine").as_text(), http.json_failure(fault).public_message())
  }
}
