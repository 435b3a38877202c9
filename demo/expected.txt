skipped: the sounding from HARBOR at 2025-04-02T00:00:00.000Z has no gradient: it doesn't reach a kilometer above its lowest level
HARBOR
  Dec-Feb: 2 used, 0 left out as ducting; k at 99.9% 1.002, 99% 1.002, 90% 1.002, 50% 1.321, 10% 1.321
    bulge over 40 km: 23.8 m at 50%, 31.3 m at 99.9%
  Mar-May: 0 used, 0 left out as ducting; no k
  Jun-Aug: 1 used, 1 left out as ducting; k at 99.9% 1.642, 99% 1.642, 90% 1.642, 50% 1.642, 10% 1.642
    bulge over 40 km: 19.1 m at 50%, 19.1 m at 99.9%
  Sep-Nov: 1 used, 0 left out as ducting; k at 99.9% 1.414, 99% 1.414, 90% 1.414, 50% 1.414, 10% 1.414
    bulge over 40 km: 22.2 m at 50%, 22.2 m at 99.9%
