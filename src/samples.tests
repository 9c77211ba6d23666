// Short ways for tests to write deliveries.
import ./deliveries { Call, Delivery, Runs }

pub fn hit(runs: Runs) -> Delivery { Delivery { striker: "Ann", non_striker: "Bea", runs } }

pub fn extra(call: Call, extras: Runs = 1) -> Delivery { Delivery { ..hit(0), call, extras } }

pub fn wicket() -> Delivery { Delivery { ..hit(0), dismissed: "Ann" } }
