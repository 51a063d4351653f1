// She enters whole litres, square metres and percentages. A bag needs only part of a litre or of a
// square metre, so the rules add up both in hundredths, which keeps every sum exact.
//
// Claims and spec functions write these numbers out, so that a slip here can't hide there too.
pub const hundredths_per_litre = 100
pub const hundredths_per_square_metre = 100

pub const hundred_percent = 100
