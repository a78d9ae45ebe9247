customer,site,modules,line,patch_lag,planned_line,testing_lag
Alder & Finch,Head office,Tax Inventory Reports,8.0,10,,0
Amberline Foods,Head office,Payroll Tax,8.0,7,8.1,3
Ashgrove Clinics,Head office,Inventory Reports Sign-in,8.1,120,9.0,7
Bellwether Mills,Head office,Ledger Payroll Tax Reports,7.4,90,8.0,7
Bellwether Mills,Retail,Ledger Reports,8.0,45,9.0,14
Birchwood Schools,Head office,Payroll Reports,8.0,21,,0
Bluecap Dairy,Head office,Ledger Payroll Tax,7.4,5,8.0,0
Bluecap Dairy,Retail,Tax Sign-in,8.1,30,9.0,30
Bramble Hotels,Head office,Ledger Payroll Reports,8.0,2,9.0,30
Brightwater Marine,Head office,Tax Sign-in,7.4,7,8.0,60
Brightwater Marine,Europe,Tax Reports,7.4,30,9.0,3
Calloway Freight,Head office,Payroll Inventory,9.0,14,,0
Cinder Peak Mining,Head office,Ledger Inventory Reports Sign-in,7.4,7,,0
Cinder Peak Mining,Europe,Payroll Tax Sign-in,7.4,5,9.0,3
Cinder Peak Mining,Americas,Payroll Inventory,7.4,21,8.0,75
Copperleaf Labs,Head office,Billing Reports Sign-in,8.1,14,9.0,7
Dapple Textiles,Head office,Ledger Billing Tax Inventory Sign-in,8.0,2,8.1,3
Dapple Textiles,Americas,Reports Sign-in,7.4,30,8.1,14
Driftwood Cafés,Head office,Ledger Billing Payroll Tax Reports,8.1,120,9.0,75
Dunmore Timber,Head office,Ledger Billing Payroll Tax Sign-in,7.4,10,,0
Dunmore Timber,Asia Pacific,Ledger Billing Payroll Inventory,7.4,7,8.1,45
Eastgate Motors,Head office,Payroll Reports Sign-in,8.0,2,,0
Eastgate Motors,Retail,Payroll Reports,7.4,21,8.1,7
Eastgate Motors,Americas,Tax Inventory,9.0,21,,0
Elmstead Housing,Head office,Ledger Tax Reports,8.1,5,,0
Elmstead Housing,Americas,Ledger Inventory Sign-in,8.1,120,9.0,30
Fairlight Studios,Head office,Ledger Billing Payroll Tax Reports,7.4,90,8.0,45
Fennel & Rye,Head office,Ledger Tax Inventory,8.1,2,9.0,7
Foxglove Pharmacy,Head office,Ledger Payroll Reports,8.1,7,9.0,75
Foxglove Pharmacy,Europe,Billing Payroll Tax Inventory Sign-in,7.4,120,8.1,14
Foxglove Pharmacy,Warehouse,Billing Tax,7.4,90,8.0,21
Gannet Air Cargo,Head office,Ledger Billing Payroll Inventory Sign-in,7.4,45,8.0,14
Greyfriar Press,Head office,Ledger Payroll Tax Inventory Sign-in,8.0,2,9.0,14
Greyfriar Press,Warehouse,Ledger Payroll Inventory Sign-in,8.1,120,9.0,7
Greyfriar Press,Retail,Billing Sign-in,7.4,2,8.1,3
Halcyon Care Homes,Head office,Billing Reports,8.0,10,9.0,45
Harrow Tools,Head office,Billing Payroll,8.0,21,8.1,60
Heron Bay Seafood,Head office,Tax Reports,8.0,10,,0
Heron Bay Seafood,Retail,Ledger Billing Tax Inventory Sign-in,7.4,120,,0
Inkwell Stationers,Head office,Billing Payroll Tax,7.4,5,9.0,3
Inkwell Stationers,Europe,Payroll Inventory Reports,7.4,2,8.0,21
Ironbridge Castings,Head office,Ledger Billing Tax,7.4,5,8.1,30
Juniper Outdoor,Head office,Billing Inventory Reports,8.0,120,8.1,45
Juniper Outdoor,Americas,Tax Inventory,8.1,60,9.0,14
Kestrel Couriers,Head office,Tax Inventory Reports,8.0,10,9.0,14
Kestrel Couriers,Retail,Billing Payroll Tax Inventory,8.1,30,,0
Kiln Lane Ceramics,Head office,Ledger Tax Inventory Sign-in,8.0,45,8.1,3
Lantern Theatres,Head office,Billing Tax Reports,8.1,7,9.0,21
Lantern Theatres,Europe,Ledger Billing Payroll Tax,7.4,90,8.1,0
Larkspur Farms,Head office,Billing Payroll Inventory Reports Sign-in,7.4,45,8.0,3
Larkspur Farms,Americas,Ledger Billing Tax Inventory Reports,8.0,30,9.0,30
Larkspur Farms,Europe,Billing Payroll Inventory Reports Sign-in,8.1,90,9.0,75
Longacre Legal,Head office,Payroll Inventory,8.1,21,9.0,7
Longacre Legal,Americas,Billing Sign-in,7.4,7,,0
Marlow Glassworks,Head office,Billing Inventory Reports Sign-in,7.4,30,8.1,0
Marlow Glassworks,Asia Pacific,Ledger Inventory Reports,7.4,120,8.1,21
Meridian Ferries,Head office,Ledger Reports Sign-in,8.0,60,8.1,75
Mossbank Brewing,Head office,Billing Sign-in,8.0,7,8.1,14
Nettlefold Cycles,Head office,Payroll Tax,7.4,45,8.0,30
Nettlefold Cycles,Europe,Reports Sign-in,8.0,2,9.0,7
Nettlefold Cycles,Retail,Billing Tax Inventory,7.4,7,9.0,3
Northlight Energy,Head office,Billing Payroll Tax Inventory Reports,7.4,90,9.0,21
Oakhollow Furniture,Head office,Tax Sign-in,7.4,7,9.0,21
Oakhollow Furniture,Asia Pacific,Billing Tax,8.1,7,9.0,3
Orchard Row Grocers,Head office,Ledger Billing Payroll Tax Inventory,8.0,14,9.0,21
Orchard Row Grocers,Asia Pacific,Ledger Tax Inventory Reports,7.4,120,8.0,7
Pebblebrook Water,Head office,Ledger Inventory,9.0,5,,0
Pebblebrook Water,Warehouse,Ledger Billing Tax Sign-in,8.0,5,9.0,14
Pennyroyal Teas,Head office,Ledger Tax Inventory Reports,8.1,60,9.0,75
Quarry Hill Stone,Head office,Billing Tax Sign-in,7.4,60,,0
Quarry Hill Stone,Europe,Payroll Tax Inventory,8.0,90,9.0,14
Quillon Security,Head office,Payroll Reports Sign-in,7.4,2,9.0,0
Redfern Logistics,Head office,Ledger Payroll Tax,7.4,2,9.0,75
Redfern Logistics,Retail,Ledger Billing Tax,9.0,45,,0
Rookery Books,Head office,Ledger Billing Tax Reports Sign-in,8.0,90,8.1,30
Saltmarsh Packaging,Head office,Ledger Payroll,7.4,45,9.0,7
Sandpiper Travel,Head office,Inventory Reports Sign-in,8.0,7,9.0,14
Sandpiper Travel,Warehouse,Payroll Inventory Reports Sign-in,8.0,14,8.1,14
Sorrel Bakeries,Head office,Billing Sign-in,8.0,60,9.0,7
Sorrel Bakeries,Retail,Payroll Sign-in,8.1,30,9.0,0
Stillwater Optics,Head office,Billing Payroll Inventory Reports Sign-in,7.4,45,8.0,21
Stillwater Optics,Europe,Ledger Sign-in,7.4,5,9.0,45
Tamarack Paper,Head office,Payroll Tax Reports,8.1,7,9.0,21
Tamarack Paper,Retail,Billing Payroll Inventory,7.4,30,9.0,21
Thistledown Wool,Head office,Tax Inventory Sign-in,8.0,120,8.1,45
Tidewater Dental,Head office,Ledger Payroll Tax Inventory Sign-in,8.1,21,9.0,14
Umber Paints,Head office,Payroll Reports,7.4,45,8.1,75
Umber Paints,Americas,Billing Payroll Tax Inventory Sign-in,8.0,21,,0
Upland Telecom,Head office,Ledger Billing Payroll Inventory Reports,9.0,2,,0
Vesper Lighting,Head office,Billing Payroll Tax Inventory Reports,7.4,90,8.0,7
Wainwright Rail,Head office,Billing Inventory,8.0,2,9.0,60
Westerly Sails,Head office,Inventory Sign-in,7.4,14,8.1,60
Whitlock Instruments,Head office,Ledger Reports,7.4,120,8.1,7
Yarrow Botanicals,Head office,Payroll Inventory Sign-in,8.1,45,9.0,30
Zephyr Cooling,Head office,Ledger Tax Inventory,8.1,90,9.0,0
