// The limits that both the page and the server test.
pub const minutes_in_a_day = 24 * 60
