// A longer logbook has to be copied in as several files, so that each fits in one request.
pub const most_readings = 5_000
