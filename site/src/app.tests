import test_tabs { css, open_tab }

test "every plan is painted" with test_tabs { expect open_tab("/").count(css("canvas")) == 8 }
