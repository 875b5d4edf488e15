// Compares customers' live figures with those that were last issued to them. That gives the changes
// that aren't yet issued, and the draft of the next version.
import error
import server/db { Tx }
import server/http
import ./access { Reader }
import ./blame { Device }
import ./evidence { Evidence }
import ./figures { Figures, Totals }
import ./inputs { Month }
import ./inventory { Customer }
import ./names { Names }
import ./versions { Record }

// All that some customers' live statements are made from, as of one instant.
pub type Live {
  customers: List<Customer>,
  evidence: Evidence,

  // The evidence only names the devices that are upstream of these customers. An issued statement
  // may blame one that no longer is, if a link has since been ended with a past date.
  all_device_names: Map<Device, Text>,
}

pub fn Live.read(
  reader: Reader,
  edit tx: Tx,
  take customers: List<Customer>,
  month: Month,
) -> Live {
  found = evidence.gather(reader, edit tx, customers.map(customer => customer.id), month)
  Live { customers, evidence: found, all_device_names: inventory.device_names(reader, edit tx) }
}

pub fn Live.cap_minutes(self) -> Int { @evidence.history.cap }

pub data Comparison {
  customer_id: Int,
  issued: Totals,
  revised: Figures?,  // These are the live figures, or none if the customer hasn't changed.
  names: Names,       // These bring `issued` up to date.
}

// Compares each customer with what they have in `record`, in order. A statement can be large, so
// `each_batch` gets them `batch_size` at a time, and keeps only what it needs.
pub fn Live.compare(
  self,
  reader: Reader,
  request: http.Request,
  record: Record,
  batch_size: Int,
  each_batch: fn(take List<Comparison>) fails error.Error,
) {
  for batch in @customers.chunks(batch_size) {
    ids = batch.map(customer => customer.id)
    issued = record.figures(reader, ids)
    var revised = request.compute(() => figures.revised(@evidence, ids, issued))
    var compared = List<Comparison>()
    for at, had in take issued {
      names = Names.now(batch[at].name, had.totals, @all_device_names)
      compared.push(Comparison {
        customer_id: ids[at],
        issued: had.totals,
        revised: revised[at].take(),
        names,
      })
    }

    each_batch(compared)
  }
}
