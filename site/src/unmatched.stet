// Modules that only one file names. Each may be a misspelling, which would hide a loss.
import ./fixes { Module }
import ./records { Vendor }

pub data Unmatched { in_fixes: List<Module>, in_installations: List<Module> }

pub fn Unmatched.is_empty(self) -> Bool { @in_fixes.is_empty() and @in_installations.is_empty() }

spec fn has_a_fix(vendor: Vendor, module: Module) -> Bool {
  vendor.fixes.any(fix => fix.module == module)
}

spec fn is_installed(vendor: Vendor, module: Module) -> Bool {
  vendor.customers.any(it => it.installations.any(site => site.modules.has(module)))
}

pub fn unmatched_modules(vendor: Vendor) -> Unmatched {
  claim every module: Module {
    result.in_fixes.has(module) == (has_a_fix(vendor, module) and not is_installed(vendor, module))
  }

  claim every module: Module {
    result.in_installations.has(module)
      == (is_installed(vendor, module) and not has_a_fix(vendor, module))
  }

  fixed = Set.of(vendor.fixes.map(it => it.module))
  installed = Set.of(vendor.customers.flat_map(it => it.installations).flat_map(it => it.modules))
  Unmatched {
    in_fixes: fixed.keys().filter(it => not installed.has(it)),
    in_installations: installed.keys().filter(it => not fixed.has(it)),
  }
}
