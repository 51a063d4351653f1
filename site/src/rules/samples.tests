import ./species { Species }

// A hundred bags give 80 sprouts and 60 seedlings.
pub fn acacia() -> Species {
  Species {
    id: 1,
    name: "Acacia",
    target: 600,
    youngest: 12,
    oldest: 18,
    sprouting: 80,
    survival: 75,
    water: 0.5,
  }
}

// A hundred bags give 50 seedlings, which spoil quickly.
pub fn moringa() -> Species {
  Species {
    id: 2,
    name: "Moringa",
    target: 100,
    youngest: 6,
    oldest: 9,
    sprouting: 50,
    survival: 100,
    water: 1.5,
    bag: :medium,
  }
}
