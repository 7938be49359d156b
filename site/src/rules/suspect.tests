fn suspected(residuals: [Length]) -> Int? { find_suspect(residuals)?.index }

test suspected {
  []                                  => none
  [0.0, 5.0, 0.0]                     => none
  [0.0, 5.01, 0.0]                    => 1
  [8.0, 1.0, 2.0]                     => none
  [8.01, 1.0, 2.0]                    => 0
  [3.0, 1.0, 2.0, 10.0]               => none
  [3.0, 1.0, 2.0, 10.01]              => 3
  [1.0, 8.0, 1.0, 9.0, 1.0, 9.0, 1.0] => 3
}
