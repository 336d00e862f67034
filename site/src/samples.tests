import ./grid { Grid }
import ./shearing { Shearing }

// The first row starts out of view.
//
// s   h   e   a         0   1   2   3
//   w   o   l   r         4   5   6   7
// o   x   a   m         8   9  10  11
//   c   q   b   s        12  13  14  15
// a   t   z   z        16  17  18  19
//   p   e   n   z        20  21  22  23
pub fn sample(patience: Size = 3) -> Shearing {
  Shearing(Grid { columns: 4, rows: 6 }, "sheawolroxamcqbsatzzpenz", [], patience)
}
