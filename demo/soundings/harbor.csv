station,time,height_m,refractivity
HARBOR,2025-01-10T00:00:00Z,12,318.4
HARBOR,2025-01-10T00:00:00Z,760,290.1
HARBOR,2025-01-10T00:00:00Z,1450,263.0
HARBOR,2025-01-11T00:00:00Z,12,301.0
HARBOR,2025-01-11T00:00:00Z,790,309.5
HARBOR,2025-01-11T00:00:00Z,1490,281.7
HARBOR,2025-04-02T00:00:00Z,12,330.2
HARBOR,2025-04-02T00:00:00Z,640,305.9
HARBOR,2025-07-20T00:00:00Z,12,371.6
HARBOR,2025-07-20T00:00:00Z,770,322.8
HARBOR,2025-07-20T00:00:00Z,1510,284.3
HARBOR,2025-07-21T00:00:00Z,12,412.5
HARBOR,2025-07-21T00:00:00Z,310,281.0
HARBOR,2025-07-21T00:00:00Z,1012,248.9
HARBOR,2025-10-05T00:00:00Z,12,344.0
HARBOR,2025-10-05T00:00:00Z,1012,298.0
