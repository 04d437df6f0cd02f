// How the server tells its clients apart.
pub type ClientId = Int  // Each connection has a new one.
pub type Source = u64    // Stands for the address that a client connects from.
