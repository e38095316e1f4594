pub data Sensor {
  name: Text,

  // The sensor's row of C. A reading is expected to be the sum of each state times its number here.
  measures: List<F64>,

  // The standard deviation of a reading's error, which is independent of the other sensors'.
  noise: F64,
}
