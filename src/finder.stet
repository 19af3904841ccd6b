// Searching the catalog by a tune's ups and downs.
import ../share/contour
import ./catalog { Entry }
import ./ranking
import ./slips { Mark }
import ./state { State }

pub data Found { entry: Entry, rank: Int, marks: List<Mark> }

// One page of the `total` pieces that were found. Pages are numbered from 1.
pub data Results { found: List<Found>, total: Size, page: Size, page_count: Size }

const page_size = 6

// `presses` is written as it is in the address. A page that's past the end gives the last one.
export query search(db: State, presses: Text, page: Int) -> Results by anyone {
  steps = contour.read(presses)
  pieces = db.pieces.all().to_list()
  matches = ranking.search(steps, pieces.map(((_, piece)) => piece.opening))

  page_count = max(1, matches.size.ceil_div(page_size))
  var results = Results {
    found: [],
    total: matches.size,
    page: page.clamp(1, page_count),
    page_count,
  }

  first = (results.page - 1) * page_size
  for index in first..min(first + page_size, matches.size) {
    (id, piece) = pieces[matches[index].position]
    marks = slips.explain(steps, contour.of(piece.opening))
    results.found.push(Found { entry: catalog.entry_for(db, id), rank: index + 1, marks })
  }

  results
}
