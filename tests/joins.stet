// Joins for the tests here and the scripts in test/. A script can't import a .tests file.

// Shows how the values were grouped. It copies all that's been joined so far, so joining many
// values takes quadratic time.
pub fn bracket(edit earlier: Text, later: Text) { earlier = "({earlier} {later})" }

pub fn add_up(edit total: Int, amount: Int) { total += amount }
