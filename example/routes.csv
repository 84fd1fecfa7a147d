prefix,suppliers,effective
*,alpha > beta,2026-01-01
52,beta,2026-01-01
