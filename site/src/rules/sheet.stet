// The sowing calendar as rows of plain figures, for the table and for a spreadsheet.
import csv
import fields { Fields }
import time { Date }
import ./plan { plantable_from }
import ./schedule { Listing }
import ./season { Rains }
import ./weeks

pub type Status = proposed | locked | counted

// `position` is the row's place among the listings.
pub data Row {
  position: Int = 0,
  week: Date,
  species: Text,
  status: Status,
  bags: Int,
  sprouts: Int,
  early: Int,
  usual: Int,
  late: Int,
}

pub Row is Fields

Row is csv.Csv {
  skip position
  week as "Week of"
  species as "Species"
  status as "Status"
  bags as "Bags"
  sprouts as "Sprouts"
  early as "Ready for early rains"
  usual as "Ready for usual rains"
  late as "Ready for late rains"
}

pub fn rows(listings: [Listing], rains: Rains) -> List<Row> {
  claim result.size == listings.size
  claim every at, row in result {
    [row.early, row.usual, row.late] == [rains.early, rains.usual, rains.late].map(
      date => plantable_from(listings[at].batch, weeks.containing(date))
    )
  }

  // The sprouts that she reads are her own count, wherever she has made one.
  claim every at, row in result {
    row.bags == listings[at].batch.bags
      and if listings[at].batch.count is some(count) { row.sprouts == count.sprouted }
  }

  List.filled_by(listings.size, position => {
    batch = listings[position].batch
    Row {
      position,
      week: weeks.monday(batch.week),
      species: batch.species.name,
      status: status_of(listings[position]),
      bags: batch.bags,
      sprouts: batch.sprouts(),
      early: batch.ready(rains.week(:early)),
      usual: batch.ready(rains.week(:usual)),
      late: batch.ready(rains.week(:late)),
    }
  })
}

fn status_of(listing: Listing) -> Status {
  if not listing.is_locked() {
    :proposed
  } else if listing.batch.count is none {
    :locked
  } else {
    :counted
  }
}

// Excel needs the byte-order mark in order to show accents.
pub fn to_csv(all: [Row]) -> Text {
  var writer = csv.Writer.for_people(',')
  writer.write_header<Row>()
  for row in all {
    writer.write_record(row) catch _ { panic("a row has only plain cells") }
  }

  "\u{feff}{writer.take_text()}"
}
