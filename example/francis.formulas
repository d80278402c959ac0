# A Francis model, rescaled to the speed and discharge factors of IEC 60193.
# The columns are n (rpm), Q (m³/s), H (m), T (N·m) and temp (°C).
g = 9.8215
D = 0.349
rho = 1000 - 0.0065 * (temp - 4)^2

speed = n / 60 * D / sqrt(g * H)
flow = Q / (D^2 * sqrt(g * H))
efficiency = 100 * T * (2 * pi * n / 60) / (rho * g * Q * H)

# In percentage points, at 95%
uncertainty = 0.08
calibration = 0.12
