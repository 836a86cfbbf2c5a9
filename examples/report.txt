Visits rose in every region.  The north grew fastest.

Table 1. Library visits by region (thousands)

Region        Adults  Children   Total  Share (%)
-------------------------------------------------
North          1,204       652   1,857       34.2
  Leeds          731       402   1,133       20.9
  York           473       251     724       13.3
South          2,410     1,163   3,573       65.8
  Brighton     1,582       745   2,273       41.9
  Exeter         882       418   1,300       23.9
Total          3,614     1,816   5,430      100.0

Totals may not add because of rounding.

Table 2. Loans by format

| Format     | Percent |
|------------|--------:|
| Print      |      33 |
| Audio      |      33 |
| Electronic |      33 |
| Total      |     100 |
