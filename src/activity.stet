// One row of the file: something that a person did.
pub data Action {
  time: Moment,
  name: Text,  // This is empty in a row that only says which account is using a device.
  account: Text? = none,
  device: Text? = none,
  source: Text? = none,
}
