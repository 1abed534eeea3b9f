axis,version,end_of_life
python,3.9.*,2025-10-31
python,3.10,2026-10-31
python,3.12,2028-10-31
python,3.13,2029-10-31
python,3.15.*,none
postgres,13,2025-11-13
postgres,15,2027-11-11
postgres,17,2029-11-08
mysql,5.7,2023-10-31
mysql,8.0,2026-04-30
