id,severity,module,title,faulty_lines,repairs
2104,high,billing,Credit notes reuse an invoice number,7.4 8.0 8.1,7.4.8 8.0.4 8.1.1
2117,low,reports,Exported totals lose their currency sign,7.4 8.0,7.4.8 8.0.5
2123,medium,inventory,Stock counts skip bins with a slash in the name,8.0 8.1,8.0.4 8.1.1
2138,critical,sign_in,A removed user's session stays signed in,7.4 8.0 8.1,7.4.9 8.0.5 8.1.2
2146,medium,ledger,Reversed journals keep their old posting date,7.4 8.0 8.1,7.4.9 8.0.4 8.1.1
2152,high,tax,Reverse-charge VAT is left off the return,7.4 8.0 8.1 9.0,7.4.9 8.0.5 8.1.3 9.0.1
2160,low,payroll,Payslips cut off long surnames,7.4,7.4.9
2171,medium,billing,Reminders go out for invoices already paid,8.0 8.1 9.0,8.0.5 8.1.2 9.0.0
2185,critical,ledger,Month-end close posts the last batch twice,7.4 8.0 8.1 9.0,7.4.10 8.0.6 8.1.3 9.0.1
2189,low,inventory,Pick lists sort aisle 10 before aisle 2,7.4 8.0 8.1,7.4.10 8.0.7 8.1.4
2196,high,reports,Aged debt leaves out part-paid invoices,7.4 8.0,7.4.10 8.0.6
2203,medium,payroll,Holiday accrual ignores unpaid leave,8.0 8.1 9.0,8.0.6 8.1.3 9.0.1
2210,low,sign_in,The reset email links to the wrong language,8.1 9.0,8.1.3 9.0.1
2218,high,inventory,A canceled transfer never returns its stock,7.4 8.0 8.1 9.0,7.4.11 8.0.7 8.1.4 9.0.2
2224,medium,tax,Tax is rounded per line and again per invoice,7.4 8.0 8.1,7.4.11 8.0.7 8.1.3
2231,critical,payroll,Overtime is paid twice after a clock change,7.4 8.0 8.1 9.0,7.4.11 8.0.8 8.1.5 9.0.2
2237,low,billing,Statements print a blank last page,7.4 8.0,7.4.11 8.0.7
2245,high,ledger,Revaluation uses the previous day's rate,8.0 8.1 9.0,8.0.7 8.1.4 9.0.2
2252,medium,reports,Scheduled reports run an hour late in winter,7.4 8.0 8.1 9.0,7.4.12 8.0.8 8.1.4 9.0.1
2259,critical,billing,A retried direct debit charges the customer twice,7.4 8.0 8.1 9.0,7.4.12 8.0.8 8.1.4 9.0.3
2263,low,ledger,Account search ignores leading zeros,7.4 8.0 8.1,7.4.12 8.0.8 8.1.4
2270,high,sign_in,Single sign-on drops a user's second role,8.1 9.0,8.1.4 9.0.2
2276,medium,inventory,Expiry warnings miss batches split across bins,8.0 8.1 9.0,8.0.8 8.1.5 9.0.2
2284,high,tax,Year-end forms use last year's thresholds,7.4 8.0 8.1 9.0,7.4.13 8.0.9 8.1.5 9.0.3
2288,low,reports,Chart legends overlap in PDF exports,8.0 8.1 9.0,8.0.8 8.1.5
2293,medium,payroll,Pension deductions skip a starter's first month,7.4 8.0,7.4.13 8.0.9
2297,critical,sign_in,An invitation link works after it's revoked,7.4 8.0 8.1 9.0,7.4.13 8.0.8 8.1.4 9.0.2
2305,medium,billing,Proration is a day short in 31-day months,8.1 9.0,8.1.5 9.0.3
2311,high,ledger,Bank matching pairs a refund with the wrong sale,8.0 8.1 9.0,8.0.9 9.0.3
2316,low,tax,The filing receipt shows its time in UTC,9.0,9.0.2
