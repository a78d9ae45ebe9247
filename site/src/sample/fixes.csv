id,severity,module,title,faulty_lines,repairs
2104,high,Billing,Credit notes reuse an invoice number,7.4 8.0 8.1,7.4.8 8.0.4 8.1.1
2117,low,Reports,Exported totals lose their currency sign,7.4 8.0,7.4.8 8.0.5
2123,medium,Inventory,Stock counts skip bins with a slash in the name,8.0 8.1,8.0.4 8.1.1
2138,critical,Sign-in,A removed user's session stays signed in,7.4 8.0 8.1,7.4.9 8.0.5 8.1.2
2146,medium,Ledger,Reversed journals keep their old posting date,7.4 8.0 8.1,7.4.9 8.0.4 8.1.1
2152,high,Tax,Reverse-charge VAT is left off the return,7.4 8.0 8.1 9.0,7.4.9 8.0.5 8.1.3 9.0.1
2160,low,Payroll,Payslips cut off long surnames,7.4,7.4.9
2171,medium,Billing,Reminders go out for invoices already paid,8.0 8.1 9.0,8.0.5 8.1.2 9.0.0
2185,critical,Ledger,Month-end close posts the last batch twice,7.4 8.0 8.1 9.0,7.4.10 8.0.6 8.1.3 9.0.1
2189,low,Inventory,Pick lists sort aisle 10 before aisle 2,7.4 8.0 8.1,7.4.10 8.0.7 8.1.4
2196,high,Reports,Aged debt leaves out part-paid invoices,7.4 8.0,7.4.10 8.0.6
2203,medium,Payroll,Holiday accrual ignores unpaid leave,8.0 8.1 9.0,8.0.6 8.1.3 9.0.1
2210,low,Sign-in,The reset email links to the wrong language,8.1 9.0,8.1.3 9.0.1
2218,high,Inventory,A canceled transfer never returns its stock,7.4 8.0 8.1 9.0,7.4.11 8.0.7 8.1.4 9.0.2
2224,medium,Tax,Tax is rounded per line and again per invoice,7.4 8.0 8.1,7.4.11 8.0.7 8.1.3
2231,critical,Payroll,Overtime is paid twice after a clock change,7.4 8.0 8.1 9.0,7.4.11 8.0.8 8.1.5 9.0.2
2237,low,Billing,Statements print a blank last page,7.4 8.0,7.4.11 8.0.7
2245,high,Ledger,Revaluation uses the previous day's rate,8.0 8.1 9.0,8.0.7 8.1.4 9.0.2
2252,medium,Reports,Scheduled reports run an hour late in winter,7.4 8.0 8.1 9.0,7.4.12 8.0.8 8.1.4 9.0.1
2259,critical,Billing,A retried direct debit charges the customer twice,7.4 8.0 8.1 9.0,7.4.12 8.0.8 8.1.4 9.0.3
2263,low,Ledger,Account search ignores leading zeros,7.4 8.0 8.1,7.4.12 8.0.8 8.1.4
2270,high,Sign-in,Single sign-on drops a user's second role,8.1 9.0,8.1.4 9.0.2
2276,medium,Inventory,Expiry warnings miss batches split across bins,8.0 8.1 9.0,8.0.8 8.1.5 9.0.2
2284,high,Tax,Year-end forms use last year's thresholds,7.4 8.0 8.1 9.0,7.4.13 8.0.9 8.1.5 9.0.3
2288,low,Reports,Chart legends overlap in PDF exports,8.0 8.1 9.0,8.0.8 8.1.5
2293,medium,Payroll,Pension deductions skip a starter's first month,7.4 8.0,7.4.13 8.0.9
2297,critical,Sign-in,An invitation link works after it's revoked,7.4 8.0 8.1 9.0,7.4.13 8.0.8 8.1.4 9.0.2
2305,medium,Billing,Proration is a day short in 31-day months,8.1 9.0,8.1.5 9.0.3
2311,high,Ledger,Bank matching pairs a refund with the wrong sale,8.0 8.1 9.0,8.0.9 9.0.3
2316,low,Tax,The filing receipt shows its time in UTC,9.0,9.0.2
